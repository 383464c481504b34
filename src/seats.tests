fn day_of(number: Int) -> Date { Date { year: 2027, month: 1, day: 1 }.with_day(number) }

// The days from the 10th on have a list. Returns the seat's number.
fn Seating.sit(edit self, site: Str, purpose: Purpose) -> Int {
  var tx = Tx.for_test()
  @add(edit tx, site, purpose, date => date >= day_of(10))
}

fn Seating.call(edit self, site: Str, day: Int) -> Int { @sit(site, :open(day_of(day))) }

expect fair_share(15_000, 5_000) == 2
expect fair_share(15_000, 100) == 112
expect fair_share(80, 100) == 1

test "a site with one call too many loses the one that matters least" {
  (days, lost) = each(
    ([11, 12, 13], 0),
    ([12, 13, 11], 2),
    ([12, 11, 1], 1),
    ([1, 2, 11], 2),
    ([2, 1, 3], 1),
    ([1, 1, 1], 0),
  )
  var seating = Seating { per_site: 2 }, seats = List<Int>()
  other = seating.call("lima", 10)
  for day in days { seats.push(seating.call("oslo", day)) }
  for at, seat in seats { expect seating.has("oslo", seat) == (at != lost) }
  expect seating.has("lima", other)
}

test "hanging up makes room" {
  var seating = Seating { per_site: 1 }
  seating.remove("oslo", seating.call("oslo", 12))
  older = seating.call("oslo", 11)
  expect seating.has("oslo", older)
}

test "a call that's closing makes way for any other, and never ends an open one" {
  var seating = Seating { per_site: 2 }
  open = seating.call("oslo", 11)
  closing = [seating.sit("oslo", :closing), seating.sit("oslo", :closing)]
  expect closing.map(number => seating.has("oslo", number)) == [false, true]

  older = seating.call("oslo", 10)
  unseated = seating.sit("oslo", :closing)
  expect not seating.has("oslo", closing[1]) and not seating.has("oslo", unseated)
  expect seating.has("oslo", open) and seating.has("oslo", older)
}
