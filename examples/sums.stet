// Adds up the exact costs of 120,000 named objects, and reconciles them. test/sums.sh runs it.
import storage_bill { Bill, Fraction, History, Object, PriceTable }
import time { YearMonth }

const example_prices: Str = embed "prices.json"
const example_history: Str = embed "history.json"

fn main() {
  example = History.from_json(example_history)
  var objects = List<Object>()
  for i in 0..40_000 {
    for object in example.objects { objects.push(Object { ..object, key: "{i}/{object.key}" }) }
  }

  november = YearMonth { year: 2026, month: 11 }
  named = Bill(PriceTable.from_json(example_prices), History { objects }, november).costlier
  var extra = Fraction.zero(), cost = Fraction.zero(), better_cost = Fraction.zero()
  for found in named {
    extra = extra.add(found.extra)
    cost = cost.add(found.cost)
    better_cost = better_cost.add(found.better_cost)
  }

  var left = cost
  for found in named {
    left = left.checked_sub(found.extra) else panic("it's part of the cost")
  }

  Console.print("named: {named.size}")
  Console.print("extra: {extra.to_fixed(6)}")
  Console.print("cost: {cost.to_fixed(6)}")
  Console.print("left: {left.to_fixed(6)}")
  Console.print("that's the better cost: {left == better_cost}")
}
