// The owner's worked cases. Each bills one object for November 2026, at the example's prices.
import storage_bill {
  BadEvent, Bill, Delete, Event, Fraction, History, Object, PriceTable, Put, VersionNumber,
}
import time { YearMonth }

const example_prices: Str = embed "../examples/prices.json"

// A date is a month and a day of 2026, as in "11-25".
fn midnight(date: Str) -> Moment {
  time.parse("2026-{date}T00:00:00Z") else panic("it's a date")
}

fn put(date: Str, gb: Int, class: Str = "standard") -> Event {
  :put(Put { at: midnight(date), bytes: gb << 30, class })
}

fn delete(date: Str, version: VersionNumber? = none) -> Event {
  :delete(Delete { at: midnight(date), version })
}

fn bill_for(take events: List<Event>, keeps_versions: Bool = false) -> Bill {
  history = History { objects: [Object { key: "a", keeps_versions, events }] }
  Bill(PriceTable.from_json(example_prices), history, YearMonth { year: 2026, month: 11 })
}

// Returns the quantity and amount of each line that isn't 0.00, and then the total.
fn summary(bill: Bill) -> List<Text> {
  lines = bill.lines.filter(line => not line.amount.cents.is_zero()).map(line => {
    quantity = Fraction { numerator: line.quantity, denominator: line.per }.mixed()
    match line.item {
      :class(name, charge) => "{name} {charge.name} {quantity} ({line.amount})"
      :transfer(from_gb, _) => "transfer from {from_gb} GB {quantity} ({line.amount})"
    }
  })

  lines + ["total {bill.total}"]
}

test "a repeated delete is free" {
  bill = bill_for([put("11-01", 730, "infrequent"), delete("11-11"), delete("11-12")])
  expect summary(bill)
    == ["infrequent storage 240 (3.00)", "infrequent early_removal 480 (6.00)", "total 9.00"]

  deletes = bill.lines.filter(line => line.item is :class(_, :deletes))
  expect deletes.map(line => "{line.quantity}") == ["1"]
}

test "a history can't begin with a delete" {
  expect bill_for([delete("11-01"), put("11-02", 730)]) fails BadEvent { number: 1, .. }
}
