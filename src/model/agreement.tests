// Compares a real bill with the model's. Nothing else in this folder calls the library.
import big { Nat }
import time { YearMonth }
import ../bill { Bill }
import ../exact { Fraction }
import ../history { History, Object }
import ../prices { PriceTable }
import ./costs { parts_per_cent }
import ./expected { ModelLine, Named, expected_lines, expected_name }
import ./inputs { Policy, Script, Setting }
import ./world { World, live }

fn number(value: Nat) -> i128 { value.to_integer().to_i128() else panic("a script is small") }

fn in_parts(amount: Fraction, table: PriceTable) -> i128 {
  (numerator, denominator) = amount.lowest_terms()
  parts = numerator.mul(big.Integer.from_i128(parts_per_cent(table) * 100).magnitude)
  division = parts.div_rem(denominator) else panic("a denominator isn't zero")
  expect division.remainder.is_zero()
  number(division.quotient)
}

pub fn real_bill(worlds: [World], setting: Setting) -> Bill {
  objects = worlds.map(world => {
    Object { key: world.key, keeps_versions: world.keeps_versions, events: world.events }
  })

  month = YearMonth { year: setting.month.year, month: setting.month.number }
  billing_day = setting.month.billing_day
  Bill(setting.table(), History { objects, lifecycle: worlds[0].lifecycle, billing_day }, month)
}

pub fn expect_agreement(setting: Setting, scripts: [Script], policies: [Policy] = []) {
  table = setting.table()
  worlds = List.filled_by(scripts.size, i => live(scripts[i], setting, none, policies, "logs/{i}"))
  bill = real_bill(worlds, setting)
  expect bill.first_day.day_number() == setting.month.start
  expect bill.last_day.day_number() == setting.month.start + setting.month.days - 1

  lines = expected_lines(worlds, table)
  expect number(bill.total.cents) == lines.sum(line => line.cents)
  expect lines == bill.lines.map(line => ModelLine {
    name: match line.item {
      :class(class, charge) => "{class} {charge.name}"
      :transfer(from_gb, _) => "transfer {from_gb}"
    },
    quantity: number(line.quantity),
    cents: number(line.amount.cents),
  })

  named = List
    .filled_by(scripts.size, i => i)
    .filter_map(i => expected_name(scripts[i], worlds[i], setting, policies))
  expect named.sorted_by(each => -each.extra) == bill.costlier.map(found => Named {
    key: found.key,
    used_classes: found.used_classes,
    cost: in_parts(found.cost, table),
    better_class: found.better_class,
    better_cost: in_parts(found.better_cost, table),
    extra: in_parts(found.extra, table),
    cost_to_date: in_parts(found.cost_to_date, table),
    better_cost_to_date: in_parts(found.better_cost_to_date, table),
    causes: found.causes.map(cause => "{cause.name}"),
  })

  expect bill.lifecycle.map(rule => rule.name) == worlds[0].lifecycle.map(rule => rule.name)
  for rule in bill.lifecycle {
    acted = worlds.flat_map(world => world.acted.filter(each => each.rule == rule.name))
    expect rule.actions == acted.size and number(rule.bytes) == acted.sum(each => each.bytes)
    expect in_parts(rule.early_removal, table) == acted.sum(each => each.early_removal)
  }
}
