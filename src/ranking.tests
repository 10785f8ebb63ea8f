import ./helpers { assessed, dead }

test "the worst comes first, ties share a rank, and the unassessed have none" {
  places = rank([
    assessed("idle", 0),
    assessed("short", 5),
    dead("dead"),
    assessed("long", 5, hours: 1000),
    assessed("worst", 6),
  ])

  expect places.map(place => "{place.rank} {place.name}")
    == ["1 worst", "2 short", "2 long", "4 idle"]
}

expect rank([]).is_empty()

type FewRates = Int where 0 <= it <= 2

test "locations that tie stay in the order given" (rates: List<FewRates>) {
  places = rank(List.filled_by(rates.size, at => assessed("{at}", rates[at])))
  var expected = List<Text>()
  for rate in reverse 0..3 {
    for at, given in rates {
      if given == rate { expected.push("{at}") }
    }
  }

  expect places.map(place => place.name) == expected
}
