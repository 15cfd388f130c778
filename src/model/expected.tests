// The lines and the named objects that the model expects a bill to have.
import ../prices { PriceTable }
import ./costs { cost, micros_per_month, parts_per_cent }
import ./inputs { Class, Policy, Script, Setting }
import ./world { World, live }

// In the order of a bill.
const charges: List<Text> = [
  "storage",
  "old_versions",
  "padding",
  "early_removal",
  "writes",
  "reads",
  "moves_in",
  "deletes",
  "retrieval",
]

pub data ModelLine { name: Text, quantity: i128, cents: i128 }

fn rounded(take name: Text, quantity: i128, parts: i128, table: PriceTable) -> ModelLine {
  ModelLine { name, quantity, cents: (parts + parts_per_cent(table) / 2) / parts_per_cent(table) }
}

pub fn expected_lines(worlds: [World], table: PriceTable) -> List<ModelLine> {
  var lines = List<ModelLine>()
  for class in Class.all {
    for charge in charges {
      quantity = worlds.sum(world => world.billed.get((class, charge)) else 0)
      if quantity == 0 { continue }
      parts = cost(table, class, charge, quantity)
      lines.push(rounded("{class.name} {charge}", quantity, parts, table))
    }
  }

  var left = worlds.sum(world => world.sent), tiers = List<ModelLine>()
  for tier in table.transfer.reversed() {
    above = left - tier.from_gb * table.bytes_per_gb
    if above <= 0 { continue }
    parts = micros_per_month(table) * above * tier.per_gb.units
    tiers.push(rounded("transfer {tier.from_gb}", above, parts, table))
    left -= above
  }

  lines + tiers.reversed()
}

pub data Named {
  key: Text,
  used_classes: List<Text>,
  cost: i128,
  better_class: Text,
  better_cost: i128,
  extra: i128,
  cost_to_date: i128,
  better_cost_to_date: i128,
  causes: List<Text>,
}

pub fn expected_name(script: Script, real: World, setting: Setting, policies: [Policy]) -> Named? {
  var best: Named? = none
  for class in Class.all {
    below = Class.all.filter(used => {
      real.is_below(used, class) and real.billed.any(((billed, _), _) => billed == used)
    })

    if below.is_empty() { continue }
    other = live(script, setting, class, policies, real.key)
    if other.cost() >= (best?.better_cost else real.cost()) { continue }
    best = Named {
      key: real.key,
      used_classes: below.map(used => "{used.name}"),
      cost: real.cost(),
      better_class: class.name,
      better_cost: other.cost(),
      extra: real.cost() - other.cost(),
      cost_to_date: real.cost_to_date,
      better_cost_to_date: other.cost_to_date,
      causes: charges.filter(charge => other.cost(charge) < real.cost(charge)),
    }
  }

  best
}
