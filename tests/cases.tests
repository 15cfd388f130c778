// The owner's worked cases. Each bills one object for November 2026, at the example's prices.
import json
import storage_bill {
  BadEvent, Bill, Delete, Event, Fraction, History, Object, PriceTable, Put, Read, VersionNumber,
}
import time { YearMonth }

const example_prices: Str = embed "../examples/prices.json"

// A date is a month and a day of 2026, as in "11-25".
fn midnight(date: Str) -> Moment {
  time.parse("2026-{date}T00:00:00Z") else panic("it's a date")
}

fn put(date: Str, gb: Int, class: Str = "standard") -> Event {
  :put(Put { at: midnight(date), bytes: gb << 30, class })
}

fn delete(date: Str, version: VersionNumber? = none) -> Event {
  :delete(Delete { at: midnight(date), version })
}

fn get(date: Str, internal: Bool = false) -> Event { :read(Read { at: midnight(date), internal }) }

fn bill_for(take events: List<Event>, keeps_versions: Bool = false) -> Bill {
  history = History { objects: [Object { key: "a", keeps_versions, events }] }
  Bill(PriceTable.from_json(example_prices), history, YearMonth { year: 2026, month: 11 })
}

// Returns the quantity and amount of each line that isn't 0.00, and then the total.
fn summary(bill: Bill) -> List<Text> {
  lines = bill.lines.filter(line => not line.amount.cents.is_zero()).map(line => {
    quantity = Fraction { numerator: line.quantity, denominator: line.per }.mixed()
    match line.item {
      :class(name, charge) => "{name} {charge.name} {quantity} ({line.amount})"
      :transfer(from_gb, _) => "transfer from {from_gb} GB {quantity} ({line.amount})"
    }
  })

  lines + ["total {bill.total}"]
}

test "after a rollback, the version before is read and billed as storage" {
  events = [put("11-01", 730), put("11-11", 365), delete("11-21", version: 2), get("11-25")]
  expect summary(bill_for(events, keeps_versions: true)) == [
    "standard storage 600 (13.80)",
    "standard old_versions 240 (5.52)",
    "transfer from 100 GB 630 (56.70)",
    "total 76.02",
  ]
}

test "a version that comes back keeps its class and its minimum stay" {
  events = [
    put("11-01", 730, "infrequent"),
    put("11-06", 365),
    delete("11-11", version: 2),
    delete("11-21", version: 1),
  ]
  expect summary(bill_for(events, keeps_versions: true)) == [
    "standard storage 60 (1.38)",
    "infrequent storage 360 (4.50)",
    "infrequent old_versions 120 (1.50)",
    "infrequent early_removal 240 (3.00)",
    "total 10.38",
  ]
}

test "a version doesn't come back after a delete with no number" {
  events = [
    put("11-01", 730),
    put("11-06", 365),
    delete("11-11"),
    delete("11-11", version: 2),
    put("11-16", 365),
    delete("11-21", version: 3),
  ]
  expect summary(bill_for(events, keeps_versions: true))
    == ["standard storage 240 (5.52)", "standard old_versions 600 (13.80)", "total 19.32"]
  expect bill_for(events + [get("11-25")], keeps_versions: true) fails BadEvent { number: 7, .. }
}

test "a version comes back twice, past versions that were deleted" {
  events = [
    put("11-01", 730),
    put("11-03", 365),
    put("11-05", 365),
    delete("11-07", version: 2),
    delete("11-09", version: 3),
    put("11-21", 365),
    delete("11-26", version: 4),
  ]
  expect summary(bill_for(events, keeps_versions: true))
    == ["standard storage 588 (13.52)", "standard old_versions 288 (6.62)", "total 20.14"]
}

test "a repeated delete is free" {
  bill = bill_for([put("11-01", 730, "infrequent"), delete("11-11"), delete("11-12")])
  expect summary(bill)
    == ["infrequent storage 240 (3.00)", "infrequent early_removal 480 (6.00)", "total 9.00"]

  deletes = bill.lines.filter(line => line.item is :class(_, :deletes))
  expect deletes.map(line => "{line.quantity}") == ["1"]
}

test "a history can't begin with a delete" {
  expect bill_for([delete("11-01"), put("11-02", 730)]) fails BadEvent { number: 1, .. }
}

test "an object that the archive has saved money is still named, and its costs to date show that" {
  bill = bill_for([put("08-04", 1_024, "archive"), delete("11-01")])
  named = json.parse(storage_bill.render_json(bill)).at("costlier").item(0)
  expect named.at("better_class").text() == "standard"
  expect named.at("cost").text() == "0.134663013699"
  expect named.at("better_cost").text() == "0.000000000000"
  expect named.at("cost_to_date").text() == "12.119691232877"
  expect named.at("better_cost_to_date").text() == "68.913802260274"
}

test "costs to date stop at the end of the billed month" {
  reads = ["11-10", "11-10", "12-01", "12-01"].map(date => get(date, internal: true))
  text = storage_bill.render_text(bill_for([put("10-01", 730, "infrequent")] + reads))
  expect text.lines().last_items(2) == [
    "Object  In                 Cost      To date  Better in         Cost      To date  Because of",
    "a       infrequent  23.60000200  32.90001200  standard   16.56000080  33.67200580  "
      + "reads, retrieval",
  ]
}
