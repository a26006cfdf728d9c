const shelters: List<Shelter> = [
  Shelter { name: "far", capacity: 20, walk_metres: 90 },
  Shelter { name: "near", capacity: 10, walk_metres: 15 },
  Shelter { name: "as-near", capacity: 3, walk_metres: 15 },
]

// Each of `in_near` is a crew's workers, and its times from and until. The break is from 10
// to 30.
fn chosen(workers: Workers, in_near: [(Workers, Millis, Millis)]) -> Text {
  bookings = in_near.map(it => Booking {
    shelter: "near",
    stay: Stay { workers: it.0, from: it.1, until: it.2 },
    capacity: 10,
  })

  nearest_with_room(shelters, bookings, Stay { workers, from: 10, until: 30 })?.name else "none"
}

test "a crew gets the nearest shelter that holds all of it" {
  expect chosen(each(2, 10), []) == "near"
  expect chosen(11, []) == "far"
  expect chosen(each(21, Int.max_value()), []) == "none"
}

test "there must be room at every instant of the break" {
  expect chosen(5, [(6, 29, 40)]) == "far"
  expect chosen(5, [(6, 0, 11)]) == "far"
  expect chosen(5, [(3, 0, 21), (3, 20, 40)]) == "far"
}

test "crews that are there at different times don't add up" {
  expect chosen(5, [(10, 0, 10), (10, 30, 40)]) == "near"
  expect chosen(5, [(5, 0, 20), (5, 20, 40)]) == "near"
}

test "a booking that was saved in whole minutes is held to the end of the last of them" {
  expect StayV1 { workers: 8, from: 10, until: 40 }.upgraded()
    == Stay { workers: 8, from: 600_000, until: 2_460_000 }
}
