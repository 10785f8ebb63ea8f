// Orders the assessed locations by damage per hour, worst first.
import ./assessment { Estimate }
import ./location { Location }

pub data Place { rank: Int, name: Text, estimate: Estimate }

spec fn is_place_of(place: Place, examined: Location) -> Bool {
  place.name == examined.name
    and examined.verdict is :assessed(estimate)
    and identical(place.estimate, estimate)
}

// Equal locations share a rank, and are listed in the order that they were given.
pub fn rank(locations: [Location]) -> List<Place> {
  // Every assessed location has a place, and no other does.
  claim result.size == locations.count(examined => examined.verdict is :assessed(_))
  claim every place in result {
    any examined in locations { is_place_of(place, examined) }
  }

  claim every examined in locations {
    if examined.verdict is :assessed(_) {
      any place in result { is_place_of(place, examined) }
    }
  }

  // **Only more damage per hour ranks a location higher,** and it always does.
  claim every a in result {
    every b in result {
      (a.rank < b.rank) == (a.estimate.per_hour > b.estimate.per_hour)
    }
  }

  claim every i in 1..result.size { result[i - 1].rank <= result[i].rank }

  // A rank is one more than the number of locations that are worse.
  claim every place in result {
    place.rank == 1 + result.count(other => other.estimate.per_hour > place.estimate.per_hour)
  }

  assessed = locations.filter_map(examined => {
    :assessed(estimate) = examined.verdict else return none
    (examined.name, estimate)
  })

  worst_first = assessed.sorted_by(((_, estimate)) => -estimate.per_hour)
  var places = List<Place>()
  for at, (name, estimate) in worst_first {
    invariant places.size == at
    invariant every i in 0..at {
      places[i].name == worst_first[i].0
        and identical(places[i].estimate, worst_first[i].1)
        and places[i].rank <= i + 1
    }

    invariant every a in places {
      every b in places {
        (a.rank < b.rank) == (a.estimate.per_hour > b.estimate.per_hour)
      }
    }

    invariant every place in places {
      place.rank == 1 + places.count(other => other.estimate.per_hour > place.estimate.per_hour)
    }

    position = if places.last() is some(above) and above.estimate.per_hour == estimate.per_hour {
      above.rank
    } else {
      at + 1
    }

    places.push(Place { rank: position, name, estimate })
  }

  places
}
