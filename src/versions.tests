fn second(count: u16) -> Moment { Moment.from_seconds(count) }

test "a move ends one stay where the next begins, and a deletion ends the last" {
  var version = Version.new(500, 0, second(10))
  version.move_to(2, second(20))
  version.retire(second(25))
  expect version.deleted() is none

  version.delete(second(40))
  expect version.stays() == [
    Stay { class: 0, from: second(10), until: second(20) },
    Stay { class: 2, from: second(20), until: second(40), retired: second(25) },
  ]
}

test "each stay has its own part of the times for which the version was old" {
  var version = Version.new(500, 0, second(0))
  version.retire(second(1))
  version.bring_back(second(3))
  version.retire(second(10))
  version.move_to(2, second(20))
  version.bring_back(second(24))
  version.retire(second(30))

  (from, until, seconds) = each((0, 50, [12, 24]), (2, 22, [11, 2]), (24, 30, [0, 0]))
  period = Period { from: second(u16(from)), until: second(u16(until)) }
  expect version.stays().map(stay => stay.old_micros_in(period))
    == seconds.map(count => count * 1_000_000)
}

test "only the part of a stay that's inside a period counts" {
  period = Period { from: second(10), until: second(20) }
  expect Stay { class: 0, from: second(0), until: none }.micros_in(period) == 10_000_000
  expect Stay { class: 0, from: second(12), until: second(15) }.micros_in(period) == 3_000_000
  expect Stay { class: 0, from: second(19), until: second(99) }.micros_in(period) == 1_000_000
  expect Stay { class: 0, from: second(0), until: second(10) }.micros_in(period) == 0
  expect Stay { class: 0, from: second(30), until: none }.micros_in(period) == 0
}
