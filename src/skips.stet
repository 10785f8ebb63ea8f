// The samples that a survey leaves out of a record. They're numbered from 1.
import big { Integer }

// It takes in both ends. A survey may give numbers of any size, and the report repeats them.
pub data Skip { first: Integer, last: Integer } where first.sign() > 0, first.compare(last) <= 0

spec fn Skip.covers(self, sample: Int) -> Bool { @first.value() <= sample <= @last.value() }

spec fn any_covers(skips: [Skip], sample: Int) -> Bool {
  any skip in skips { skip.covers(sample) }
}

// They're in order, and no two overlap or touch.
spec fn are_apart(skips: [Skip]) -> Bool {
  every i in 0..skips.size {
    every j in i + 1..skips.size { skips[i].last.value() + 1 < skips[j].first.value() }
  }
}

pub type Skips { pub readonly merged: List<Skip> }
  claim are_apart(@merged)

// Whether they leave out just the samples that the given ones do.
pub spec fn Skips.cover(self, given: [Skip]) -> Bool {
  every sample: Int { any_covers(@merged, sample) == any_covers(given, sample) }
}

pub fn Skips.new(given: [Skip]) -> Skips {
  // **Merging skips no other samples, and no fewer.**
  claim result.cover(given)

  var in_order = copy given
  in_order.sort_with((a, b) => a.first.compare(b.first) < 0)

  var merged = List<Skip>()
  for at, skip in in_order {
    invariant are_apart(merged)
    invariant every done in merged {
      every later in in_order[at..] { done.first.value() <= later.first.value() }
    }

    invariant every sample: Int {
      any_covers(merged, sample) == any_covers(in_order[..at], sample)
    }

    if merged.last() is some(latest) and skip.first.compare(latest.last.add_int(1)) <= 0 {
      if skip.last.compare(latest.last) > 0 {
        merged[merged.size - 1] = Skip { first: latest.first, last: skip.last }
      }
    } else {
      merged.push(skip)
    }
  }

  Skips { merged }
}

fn is_at_most(number: Integer, sample: Int) -> Bool {
  require number.sign() > 0
  claim result == (number.value() <= sample)

  number.to_int() is some(small) and small <= sample
}

pub fn Skips.has(self, sample: Size) -> Bool {
  claim result == any_covers(@merged, sample)

  begun = @merged.partition_point(skip => is_at_most(skip.first, sample))
  begun > 0 and not is_at_most(@merged[begun - 1].last, sample - 1)
}

pub fn Skips.has_any_after(self, sample: Size) -> Bool {
  claim result == any skip in @merged { skip.last.value() > sample }

  @merged.last() is some(skip) and not is_at_most(skip.last, sample)
}
