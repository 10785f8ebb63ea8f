import big { Integer }
import ./skips { Skip, Skips }

pub fn skips_of(pairs: [(Int, Int)]) -> Skips {
  Skips(pairs.map(((first, last)) => Skip {
    first: Integer.from_int(first),
    last: Integer.from_int(last),
  }))
}
