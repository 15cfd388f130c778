// Short ways to write a case and to read its bill, for the tests in this folder.
//
// Those are mostly the owner's worked cases. Each uses the example's prices, and November 2026
// unless it gives another month. They import the library by its name, as a caller does.
import storage_bill {
  Bill, Charge, Delete, Event, Fraction, History, Move, Object, PriceTable, Put, Read, Rule,
  VersionNumber,
}
import time { YearMonth }

const example_prices: Str = embed "../examples/prices.json"
pub const example_history: Str = embed "../examples/history.json"

// A date is a month and a day of 2026, as in "11-25".
pub fn midnight(date: Str) -> Moment {
  time.parse("2026-{date}T00:00:00Z") else panic("it's a date")
}

pub fn put(date: Str, gb: Int, class: Str = "standard") -> Event {
  :put(Put { at: midnight(date), bytes: gb << 30, class })
}

pub fn move(date: Str, class: Str) -> Event { :move(Move { at: midnight(date), class }) }

pub fn get(date: Str, internal: Bool = false) -> Event {
  :read(Read { at: midnight(date), internal })
}

pub fn delete(date: Str, version: VersionNumber? = none) -> Event {
  :delete(Delete { at: midnight(date), version })
}

pub fn cool(after_days: Int) -> Rule {
  Rule { name: "cool", after_days, op: :move, class: "infrequent" }
}

pub fn freeze(after_days: Int) -> Rule {
  Rule { name: "freeze", after_days, op: :move, class: "archive" }
}

pub fn expire(after_days: Int) -> Rule { Rule { name: "expire", after_days, op: :delete } }

pub fn trim(after_days: Int) -> Rule { Rule { name: "trim", after_days, op: :delete, old: true } }

pub fn bill_of(history: History, month: Str = "2026-11") -> Bill {
  billed = YearMonth.parse(month) else panic("it's a month")
  Bill(PriceTable.from_json(example_prices), history, billed)
}

pub fn bill_for(
  take events: List<Event>,
  keeps_versions: Bool = false,
  lifecycle: [Rule] = [],
) -> Bill {
  bill_of(History { objects: [Object { key: "a", keeps_versions, events }], lifecycle })
}

// Returns the quantity and amount of each line that isn't 0.00, and then the total.
pub fn summary(bill: Bill) -> List<Text> {
  lines = bill.lines.filter(line => not line.amount.cents.is_zero()).map(line => {
    quantity = Fraction(line.quantity, line.per).mixed()
    match line.item {
      :class(name, charge) => "{name} {charge.name} {quantity} ({line.amount})"
      :transfer(from_gb, _) => "transfer from {from_gb} GB {quantity} ({line.amount})"
    }
  })

  lines + ["total {bill.total}"]
}

// Returns the quantity of each line for that charge, including those of 0.00.
pub fn quantities(bill: Bill, charge: Charge) -> List<Text> {
  lines = bill.lines.filter(line => line.item is :class(_, each) and each == charge)
  lines.map(line => "{line.quantity}")
}

// Returns each rule's name, actions, bytes and early removal.
pub fn activities(bill: Bill) -> List<Text> {
  bill.lifecycle.map(rule => {
    "{rule.name} {rule.actions} {rule.bytes} ({rule.early_removal.to_fixed(2)})"
  })
}
