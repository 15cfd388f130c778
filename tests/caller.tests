// These import the library by its name, so they see only what a caller sees.
import json
import storage_bill {
  BadEvent, Bill, Charge, Costlier, Delete, Event, History, Line, Mistake, Money, Move, Object,
  PriceTable, Put, Read, RepeatedKey,
}
import time { YearMonth }

const example_prices: Str = embed "../examples/prices.json"
const november = YearMonth { year: 2026, month: 11 }

fn day(count: Int) -> Moment { november.first_day().start_of_day() + 24h * count }

fn bill_for(take objects: List<Object>) -> Bill {
  Bill(PriceTable.from_json(example_prices), History { objects }, november)
}

test "a caller can build each kind of event, and read the lines and the named objects" {
  events: List<Event> = [
    :put(Put { at: day(-9), bytes: 73 << 30, class: "standard" }),
    :move(Move { at: day(0), class: "archive" }),
    :read(Read { at: day(1), internal: true }),
    :delete(Delete { at: day(10) }),
  ]
  bill = bill_for([Object { key: "a", events }])

  line: Line = bill.lines[1]
  expect line.item == :class("archive", Charge.early_removal) and "{line.amount}" == "0.77"
  total: Money = bill.total
  expect "{total}" == "3.06"
  named: Costlier = bill.costlier[0]
  expect named.better_class == "standard" and named.better_cost.to_fixed(7) == "0.5520004"
}

test "a caller can tell the refusals apart" {
  unused = Object { key: "a", events: [] }
  expect bill_for([unused, unused]) fails RepeatedKey { key: "a" }
  expect bill_for([Object { key: "a", events: [:delete(Delete { at: day(0) })] }]) fails BadEvent {
    key: "a",
    number: 1,
    mistake: Mistake.no_current_version,
  }

  expect History.from_json("[]") fails json.Error { .. }
}
