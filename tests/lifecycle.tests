// What lifecycle rules do to a bill.
import json
import storage_bill { BadEvent, BadRule, Event, Fraction, History, Object, Put, Read, Rule }
import ./helpers {
  activities, bill_for, bill_of, cool, delete, expire, freeze, get, midnight, move, put, quantities,
  summary, trim,
}

test "two rules move an object with their prefix twice" {
  bill = bill_of(History {
    objects: ["logs/a", "Logs/b"].map(key => Object { key, events: [put("10-07", 730)] }),
    lifecycle: [cool(30), freeze(40)].map(rule => Rule { ..rule, prefix: "logs/" }),
  })

  expect summary(bill) == [
    "standard storage 840 (19.32)",
    "infrequent storage 240 (3.00)",
    "infrequent early_removal 480 (6.00)",
    "archive storage 360 (1.44)",
    "total 29.76",
  ]

  [named] = bill.costlier else panic("one object is named")
  expect named.key == "logs/a" and named.better_class == "infrequent"
  expect named.cost.to_fixed(8) == "13.20003000" and named.better_cost.to_fixed(8) == "10.26001000"
  expect json.parse(storage_bill.render_json(bill)).at("lifecycle").item(1).json()
    == `{"name":"freeze","actions":"1","bytes":"783831531520","early_removal":"6.000000000000"}`
}

test "when two moves start together, a version goes straight to the lower price" {
  lifecycle = [cool(30), freeze(40)].map(rule => Rule { ..rule, from: midnight("11-11") })
  bill = bill_for([put("08-01", 730)], lifecycle: lifecycle)
  expect summary(bill)
    == ["standard storage 240 (5.52)", "archive storage 480 (1.92)", "total 7.44"]
  expect activities(bill) == ["cool 0 0 (0.00)", "freeze 1 783831531520 (0.00)"]
}

test "a version that's moved out of the archive waits before it goes back" {
  bill = bill_for([put("07-01", 730), move("11-06", "standard")], lifecycle: [freeze(10)])
  expect summary(bill) == [
    "standard storage 240 (5.52)",
    "archive storage 480 (1.92)",
    "archive retrieval 730 (21.90)",
    "total 29.34",
  ]
  expect activities(bill) == ["freeze 1 783831531520 (0.00)"]
}

test "a rule acts on the past, unless it has a start" {
  events = [put("01-01", 730)]
  always_there = bill_for(events, lifecycle: [expire(30)])
  expect always_there.lines.is_empty() and "{always_there.total}" == "0.00"
  expect activities(always_there) == ["expire 0 0 (0.00)"]

  started = bill_for(events, lifecycle: [Rule { ..expire(30), from: midnight("11-11") }])
  expect summary(started) == ["standard storage 240 (5.52)", "total 5.52"]
  expect activities(started) == ["expire 1 783831531520 (0.00)"]
}

test "a rule leaves a version that's too small, or that comes at its end" {
  rule = Rule { ..freeze(0), min_bytes: 2_048, until: midnight("11-11") }
  objects = [("11-01", 2_048), ("11-01", 2_047), ("11-11", 2_048)].map(((date, bytes)) => Object {
    key: "{bytes} on {date}",
    events: [:put(Put { at: midnight(date), bytes, class: "standard" })],
  })

  bill = bill_of(History { objects, lifecycle: [rule] })
  expect bill.costlier.map(named => named.key) == ["2048 on 11-01"]
  expect activities(bill) == ["freeze 1 2048 (0.00)"]

  unknown = History { objects: [], lifecycle: [Rule { ..rule, class: "glacier" }] }
  expect bill_of(unknown) fails BadRule {
    name: "freeze",
    number: 1,
    flaw: :unknown_class("glacier"),
  }
}

test "a rule's early removal of nothing is equal to zero" {
  [rule] = bill_for([put("10-12", 730)], lifecycle: [cool(30)]).lifecycle else panic("there's one")
  expect rule.actions == 1 and rule.early_removal == Fraction.zero()
}

test "a version can be read at the moment that it expires, and deleted afterward" {
  first = put("11-01", 730, "infrequent")
  last = delete("11-12", version: 1)
  bill = bill_for([first, get("11-11", internal: true), last], lifecycle: [expire(10)])
  expect summary(bill) == [
    "infrequent storage 240 (3.00)",
    "infrequent early_removal 480 (6.00)",
    "infrequent retrieval 730 (7.30)",
    "total 16.30",
  ]
  expect quantities(bill, :deletes) == ["1"]

  late = Event.read(Read { at: midnight("11-11") + 1us, internal: true })
  expect bill_for([first, late, last], lifecycle: [expire(10)]) fails BadEvent { number: 2, .. }
}

test "a version that expires becomes old without moving, and is then trimmed" {
  lifecycle = [cool(10), expire(10), trim(5)]
  bill = bill_for([put("11-01", 730)], keeps_versions: true, lifecycle: lifecycle)
  expect summary(bill)
    == ["standard storage 240 (5.52)", "standard old_versions 120 (2.76)", "total 8.28"]
  expect quantities(bill, :deletes) == ["2"]
}

test "the newest old version is kept until there's another" {
  events = ["11-01", "11-03", "11-05", "11-21"].map(date => put(date, 730))
  bill = bill_for(events, keeps_versions: true, lifecycle: [Rule { ..trim(5), keep_newest: 1 }])
  expect summary(bill)
    == ["standard storage 720 (16.56)", "standard old_versions 744 (17.11)", "total 33.67"]
}

test "a version that comes back is as old as its upload, and starts again when it's old" {
  events = [put("11-01", 730), put("11-06", 365), delete("11-14", version: 2), put("11-15", 365)]
  bill = bill_for(events, keeps_versions: true, lifecycle: [cool(10), trim(15)])
  expect summary(bill) == [
    "standard storage 336 (7.73)",
    "standard old_versions 192 (4.42)",
    "infrequent storage 96 (1.20)",
    "infrequent old_versions 360 (4.50)",
    "infrequent early_removal 336 (4.20)",
    "total 22.05",
  ]
  expect activities(bill) == ["cool 2 1175747297280 (0.00)", "trim 1 783831531520 (4.20)"]
}

test "a version that comes back can expire at the same moment" {
  events = [put("10-10", 730), put("10-25", 365), delete("11-11", version: 2)]
  bill = bill_for(events, keeps_versions: true, lifecycle: [expire(30)])
  expect summary(bill)
    == ["standard storage 120 (2.76)", "standard old_versions 720 (16.56)", "total 19.32"]
  expect quantities(bill, :deletes) == ["2"]
  expect activities(bill) == ["expire 1 783831531520 (0.00)"]

  with_read = events[..] + [get("11-12")]
  expect bill_for(with_read, keeps_versions: true, lifecycle: [expire(30)]) fails BadEvent {
    number: 4,
    ..,
  }
}
