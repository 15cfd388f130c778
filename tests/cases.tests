// The owner's worked cases. Each uses the example's prices, and November 2026 unless it says not.
import json
import storage_bill {
  BadBillingDay, BadEvent, BadRule, Bill, Delete, Event, Fraction, History, Move, Object,
  PriceTable, Put, Read, Rule, VersionNumber,
}
import time { YearMonth }

const example_prices: Str = embed "../examples/prices.json"
const example_history: Str = embed "../examples/history.json"
const example_text: Str = embed "../examples/bill.txt"
const example_json: Str = embed "../examples/bill.json"

// A date is a month and a day of 2026, as in "11-25".
fn midnight(date: Str) -> Moment {
  time.parse("2026-{date}T00:00:00Z") else panic("it's a date")
}

fn put(date: Str, gb: Int, class: Str = "standard") -> Event {
  :put(Put { at: midnight(date), bytes: gb << 30, class })
}

fn delete(date: Str, version: VersionNumber? = none) -> Event {
  :delete(Delete { at: midnight(date), version })
}

fn get(date: Str, internal: Bool = false) -> Event { :read(Read { at: midnight(date), internal }) }

fn bill_for(
  take events: List<Event>,
  keeps_versions: Bool = false,
  lifecycle: [Rule] = [],
) -> Bill {
  bill_of(History { objects: [Object { key: "a", keeps_versions, events }], lifecycle })
}

fn bill_of(history: History, month: Str = "2026-11") -> Bill {
  billed = YearMonth.parse(month) else panic("it's a month")
  Bill(PriceTable.from_json(example_prices), history, billed)
}

// Returns the quantity and amount of each line that isn't 0.00, and then the total.
fn summary(bill: Bill) -> List<Text> {
  lines = bill.lines.filter(line => not line.amount.cents.is_zero()).map(line => {
    quantity = Fraction(line.quantity, line.per).mixed()
    match line.item {
      :class(name, charge) => "{name} {charge.name} {quantity} ({line.amount})"
      :transfer(from_gb, _) => "transfer from {from_gb} GB {quantity} ({line.amount})"
    }
  })

  lines + ["total {bill.total}"]
}

fn delete_requests(bill: Bill) -> List<Text> {
  bill.lines.filter(line => line.item is :class(_, :deletes)).map(line => "{line.quantity}")
}

test "after a rollback, the version before is read and billed as storage" {
  events = [put("11-01", 730), put("11-11", 365), delete("11-21", version: 2), get("11-25")]
  expect summary(bill_for(events, keeps_versions: true)) == [
    "standard storage 600 (13.80)",
    "standard old_versions 240 (5.52)",
    "transfer from 100 GB 630 (56.70)",
    "total 76.02",
  ]
}

test "a version that comes back keeps its class and its minimum stay" {
  events = [
    put("11-01", 730, "infrequent"),
    put("11-06", 365),
    delete("11-11", version: 2),
    delete("11-21", version: 1),
  ]
  expect summary(bill_for(events, keeps_versions: true)) == [
    "standard storage 60 (1.38)",
    "infrequent storage 360 (4.50)",
    "infrequent old_versions 120 (1.50)",
    "infrequent early_removal 240 (3.00)",
    "total 10.38",
  ]
}

test "a version doesn't come back after a delete with no number" {
  events = [
    put("11-01", 730),
    put("11-06", 365),
    delete("11-11"),
    delete("11-11", version: 2),
    put("11-16", 365),
    delete("11-21", version: 3),
  ]
  expect summary(bill_for(events, keeps_versions: true))
    == ["standard storage 240 (5.52)", "standard old_versions 600 (13.80)", "total 19.32"]
  expect bill_for(events + [get("11-25")], keeps_versions: true) fails BadEvent { number: 7, .. }
}

test "a version comes back twice, past versions that were deleted" {
  events = [
    put("11-01", 730),
    put("11-03", 365),
    put("11-05", 365),
    delete("11-07", version: 2),
    delete("11-09", version: 3),
    put("11-21", 365),
    delete("11-26", version: 4),
  ]
  expect summary(bill_for(events, keeps_versions: true))
    == ["standard storage 588 (13.52)", "standard old_versions 288 (6.62)", "total 20.14"]
}

test "a repeated delete is free" {
  bill = bill_for([put("11-01", 730, "infrequent"), delete("11-11"), delete("11-12")])
  expect summary(bill)
    == ["infrequent storage 240 (3.00)", "infrequent early_removal 480 (6.00)", "total 9.00"]
  expect delete_requests(bill) == ["1"]
}

test "a retried delete by number is free, if it's in order and the version was uploaded" {
  events = [put("11-01", 730, "infrequent"), put("11-06", 365), delete("11-11", version: 1)]
  bill = bill_for(events + [delete("11-12", version: 1)], keeps_versions: true)
  expect summary(bill) == [
    "standard storage 300 (6.90)",
    "infrequent storage 120 (1.50)",
    "infrequent old_versions 120 (1.50)",
    "infrequent early_removal 480 (6.00)",
    "total 15.90",
  ]
  expect delete_requests(bill) == ["1"]

  wrong = each(delete("11-10", version: 1), delete("11-12", version: 3))
  expect bill_for(events + [wrong], keeps_versions: true) fails BadEvent { number: 4, .. }
}

test "a retried rollback leaves the version that came back" {
  deletes = ["11-21", "11-22"].map(date => delete(date, version: 2))
  events = [put("11-01", 730), put("11-11", 365)] + deletes + [get("11-25")]
  bill = bill_for(events, keeps_versions: true)
  expect summary(bill) == [
    "standard storage 600 (13.80)",
    "standard old_versions 240 (5.52)",
    "transfer from 100 GB 630 (56.70)",
    "total 76.02",
  ]
  expect delete_requests(bill) == ["1"]
}

test "a version that was overwritten can be deleted for free, but not read" {
  events = [put("11-01", 730), put("11-11", 365), delete("11-21", version: 1)]
  bill = bill_for(events)
  expect summary(bill) == ["standard storage 480 (11.04)", "total 11.04"]
  expect delete_requests(bill).is_empty()

  late = Event.read(Read { at: midnight("11-22"), version: 1 })
  expect bill_for(events + [late]) fails BadEvent { number: 4, .. }
}

test "a history can't begin with a delete" {
  expect bill_for([delete("11-01"), put("11-02", 730)]) fails BadEvent { number: 1, .. }
}

test "an object that the archive has saved money is still named, and its costs to date show that" {
  bill = bill_for([put("08-04", 1_024, "archive"), delete("11-01")])
  named = json.parse(storage_bill.render_json(bill)).at("costlier").item(0)
  expect named.at("better_class").text() == "standard"
  expect named.at("cost").text() == "0.134663013699"
  expect named.at("better_cost").text() == "0.000000000000"
  expect named.at("cost_to_date").text() == "12.119691232877"
  expect named.at("better_cost_to_date").text() == "68.913802260274"
}

test "costs to date stop at the end of the billed month" {
  reads = ["11-10", "11-10", "12-01", "12-01"].map(date => get(date, internal: true))
  text = storage_bill.render_text(bill_for([put("10-01", 730, "infrequent")] + reads))
  expect text.lines().last_items(2) == [
    "Object  In                 Cost      To date  Better in         Cost      To date  Because of",
    "a       infrequent  23.60000200  32.90001200  standard   16.56000080  33.67200580  "
      + "reads, retrieval",
  ]
}

fn cool(after_days: Int) -> Rule {
  Rule { name: "cool", after_days, op: :move, class: "infrequent" }
}

fn freeze(after_days: Int) -> Rule {
  Rule { name: "freeze", after_days, op: :move, class: "archive" }
}

fn expire(after_days: Int) -> Rule { Rule { name: "expire", after_days, op: :delete } }

fn trim(after_days: Int) -> Rule { Rule { name: "trim", after_days, op: :delete, old: true } }

// Returns each rule's name, actions, bytes and early removal.
fn activities(bill: Bill) -> List<Text> {
  bill.lifecycle.map(rule => {
    "{rule.name} {rule.actions} {rule.bytes} ({rule.early_removal.to_fixed(2)})"
  })
}

test "two rules move an object with their prefix twice" {
  bill = bill_of(History {
    objects: ["logs/a", "Logs/b"].map(key => Object { key, events: [put("10-07", 730)] }),
    lifecycle: [cool(30), freeze(40)].map(rule => Rule { ..rule, prefix: "logs/" }),
  })

  expect summary(bill) == [
    "standard storage 840 (19.32)",
    "infrequent storage 240 (3.00)",
    "infrequent early_removal 480 (6.00)",
    "archive storage 360 (1.44)",
    "total 29.76",
  ]

  [named] = bill.costlier else panic("one object is named")
  expect named.key == "logs/a" and named.better_class == "infrequent"
  expect named.cost.to_fixed(8) == "13.20003000" and named.better_cost.to_fixed(8) == "10.26001000"
  expect json.parse(storage_bill.render_json(bill)).at("lifecycle").item(1).json()
    == `{"name":"freeze","actions":"1","bytes":"783831531520","early_removal":"6.000000000000"}`
}

test "when two moves start together, a version goes straight to the lower price" {
  lifecycle = [cool(30), freeze(40)].map(rule => Rule { ..rule, from: midnight("11-11") })
  bill = bill_for([put("08-01", 730)], lifecycle: lifecycle)
  expect summary(bill)
    == ["standard storage 240 (5.52)", "archive storage 480 (1.92)", "total 7.44"]
  expect activities(bill) == ["cool 0 0 (0.00)", "freeze 1 783831531520 (0.00)"]
}

test "the newest old version is kept until there's another" {
  events = ["11-01", "11-03", "11-05", "11-21"].map(date => put(date, 730))
  bill = bill_for(events, keeps_versions: true, lifecycle: [Rule { ..trim(5), keep_newest: 1 }])
  expect summary(bill)
    == ["standard storage 720 (16.56)", "standard old_versions 744 (17.11)", "total 33.67"]
}

test "a version that comes back is as old as its upload, and starts again when it's old" {
  events = [put("11-01", 730), put("11-06", 365), delete("11-14", version: 2), put("11-15", 365)]
  bill = bill_for(events, keeps_versions: true, lifecycle: [cool(10), trim(15)])
  expect summary(bill) == [
    "standard storage 336 (7.73)",
    "standard old_versions 192 (4.42)",
    "infrequent storage 96 (1.20)",
    "infrequent old_versions 360 (4.50)",
    "infrequent early_removal 336 (4.20)",
    "total 22.05",
  ]
  expect activities(bill) == ["cool 2 1175747297280 (0.00)", "trim 1 783831531520 (4.20)"]
}

test "a version that's moved out of the archive waits before it goes back" {
  restore = Event.move(Move { at: midnight("11-06"), class: "standard" })
  bill = bill_for([put("07-01", 730), restore], lifecycle: [freeze(10)])
  expect summary(bill) == [
    "standard storage 240 (5.52)",
    "archive storage 480 (1.92)",
    "archive retrieval 730 (21.90)",
    "total 29.34",
  ]
  expect activities(bill) == ["freeze 1 783831531520 (0.00)"]
}

test "a version can be read at the moment that it expires, and deleted afterward" {
  first = put("11-01", 730, "infrequent")
  last = delete("11-12", version: 1)
  bill = bill_for([first, get("11-11", internal: true), last], lifecycle: [expire(10)])
  expect summary(bill) == [
    "infrequent storage 240 (3.00)",
    "infrequent early_removal 480 (6.00)",
    "infrequent retrieval 730 (7.30)",
    "total 16.30",
  ]
  expect delete_requests(bill) == ["1"]

  late = Event.read(Read { at: midnight("11-11") + 1us, internal: true })
  expect bill_for([first, late, last], lifecycle: [expire(10)]) fails BadEvent { number: 2, .. }
}

test "a version that expires becomes old without moving, and is then trimmed" {
  lifecycle = [cool(10), expire(10), trim(5)]
  bill = bill_for([put("11-01", 730)], keeps_versions: true, lifecycle: lifecycle)
  expect summary(bill)
    == ["standard storage 240 (5.52)", "standard old_versions 120 (2.76)", "total 8.28"]
  expect delete_requests(bill) == ["2"]
}

test "a rule leaves a version that's too small, or that comes at its end" {
  rule = Rule { ..freeze(0), min_bytes: 2_048, until: midnight("11-11") }
  objects = [("11-01", 2_048), ("11-01", 2_047), ("11-11", 2_048)].map(((date, bytes)) => Object {
    key: "{bytes} on {date}",
    events: [:put(Put { at: midnight(date), bytes, class: "standard" })],
  })

  bill = bill_of(History { objects, lifecycle: [rule] })
  expect bill.costlier.map(named => named.key) == ["2048 on 11-01"]
  expect activities(bill) == ["freeze 1 2048 (0.00)"]

  unknown = History { objects: [], lifecycle: [Rule { ..rule, class: "glacier" }] }
  expect bill_of(unknown) fails BadRule {
    name: "freeze",
    number: 1,
    flaw: :unknown_class("glacier"),
  }
}

test "a rule's early removal of nothing is equal to zero" {
  [rule] = bill_for([put("10-12", 730)], lifecycle: [cool(30)]).lifecycle else panic("there's one")
  expect rule.actions == 1 and rule.early_removal == Fraction.zero()
}

test "a named object's better cost and extra cost add up to its cost" {
  named = bill_of(History.from_json(example_history)).costlier
  expect named.size == 3
  for found in named {
    expect found.better_cost.add(found.extra) == found.cost
    expect found.better_cost != found.cost
  }
}

fn from_day(billing_day: Int, take events: List<Event>) -> History {
  History { objects: [Object { key: "a", events }], billing_day }
}

fn dates(bill: Bill) -> Text { "{bill.first_day} to {bill.last_day}" }

test "a bill runs from the billing day into the next month" {
  objects = ["10-01", "12-10"].map(date => Object { key: date, events: [put(date, 730)] })
  bill = bill_of(History { objects, billing_day: 15 })
  expect dates(bill) == "2026-11-15 to 2026-12-14"
  expect summary(bill) == ["standard storage 840 (19.32)", "total 19.32"]
  expect storage_bill.render_text(bill).lines()[0]
    == "Storage bill for 2026-11 (2026-11-15 to 2026-12-14), in USD"
  expect storage_bill.render_json(bill)
    .starts_with(`{"month":"2026-11","first_day":"2026-11-15","last_day":"2026-12-14",`)
}

test "a delete at midnight on the billing day is on the bill that starts then" {
  history = from_day(15, [put("12-05", 730, "infrequent"), delete("12-15")])
  expect summary(bill_of(history)) == ["infrequent storage 240 (3.00)", "total 3.00"]

  next = bill_of(history, "2026-12")
  expect dates(next) == "2026-12-15 to 2027-01-14"
  expect summary(next) == ["infrequent early_removal 480 (6.00)", "total 6.00"]
}

test "the tiers start again on the billing day, and not on the first" {
  history = from_day(15, [put("11-01", 73), get("11-14"), get("11-20"), get("12-10")])
  expect summary(bill_of(history))
    == ["standard storage 72 (1.66)", "transfer from 100 GB 46 (4.14)", "total 5.80"]
}

test "the rules' totals and the named objects go by the billing day" {
  bill = bill_of(History { ..from_day(15, [put("11-01", 730)]), lifecycle: [cool(30), expire(35)] })
  expect summary(bill) == [
    "standard storage 384 (8.83)",
    "infrequent storage 120 (1.50)",
    "infrequent early_removal 600 (7.50)",
    "total 17.83",
  ]
  expect activities(bill) == ["cool 1 783831531520 (0.00)", "expire 1 783831531520 (7.50)"]

  [named] = bill.costlier else panic("one object is named")
  costs = [named.cost, named.better_cost, named.cost_to_date, named.better_cost_to_date]
  expect named.better_class == "standard"
  expect costs.map(cost => cost.to_fixed(8))
    == ["17.83201000", "11.59200000", "25.56001500", "19.32000500"]
}

test "a bill from 28 February includes a leap day" {
  bill = bill_of(from_day(28, [put("10-01", 730)]), "2028-02")
  expect dates(bill) == "2028-02-28 to 2028-03-27"
  expect summary(bill) == ["standard storage 696 (16.01)", "total 16.01"]
}

test "a bill can start on the last day of a year" {
  bill = bill_of(from_day(31, [put("10-01", 730)]), "2026-12")
  expect dates(bill) == "2026-12-31 to 2027-01-30"
  expect summary(bill) == ["standard storage 744 (17.11)", "total 17.11"]
}

test "with day 1, or no billing day, only a caller gets the dates" {
  field = each("", `"billing_day": 1, `)
  bill = bill_of(History.from_json(example_history.replace(`"objects"`, field + `"objects"`)))
  expect dates(bill) == "2026-11-01 to 2026-11-30" and "{bill.total}" == "118.79"
  expect storage_bill.render_text(bill) == example_text
  expect storage_bill.render_json(bill) == example_json
}

test "there's no bill for an invalid billing day, or past the year 9999" {
  expect bill_of(History { objects: [], billing_day: 0 }) fails BadBillingDay.out_of_range(0)
  expect bill_of(History { objects: [], billing_day: 32 }) fails BadBillingDay.out_of_range(32)
  expect History.from_json(`{"objects": [], "billing_day": 1.5}`) fails json.Error {
    path: "billing_day",
    ..,
  }

  expect dates(bill_of(from_day(1, []), "9999-12")) == "9999-12-01 to 9999-12-31"
  expect bill_of(from_day(2, []), "9999-12") fails BadBillingDay.ends_after_9999(2)
}

test "the text bill tells keys apart that differ by a space, a control character or quotes" {
  keys = ["a", "a ", "a\t", "a\n", "", `"a"`, `a b\c`]
  upload = Event.put(Put { at: midnight("11-01"), bytes: 10, class: "archive" })
  bill = bill_of(History { objects: keys.map(key => Object { key, events: [upload] }) })
  rows = storage_bill.render_text(bill).lines().last_items(8).map(row => Text(row[..16]))
  expect rows == [
    `Object   In     `,
    `a        archive`,
    `"a "     archive`,
    `"a\t"    archive`,
    `"a\n"    archive`,
    `""       archive`,
    `"\"a\""  archive`,
    `a b\c    archive`,
  ]
}
