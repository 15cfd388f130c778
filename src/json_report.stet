// Writes a bill for a program to read. Quantities and amounts are strings, since they can have more
// digits than many readers of JSON keep.
import json { Json }
import time
import ./activity { Activity }
import ./bill { Bill, Line }
import ./costlier { Costlier }
import ./exact { Fraction }
import ./time_units { micros_per_hour }

data BillJson is Json {
  month: time.YearMonth,
  first_day: time.Date?,  // Both days are left out for a calendar month.
  last_day: time.Date?,
  currency: Text,
  lines: List<LineJson>,
  total: Text,
  costlier: List<CostlierJson>,
  lifecycle: List<ActivityJson>?,  // It's left out if there are no rules.
}

data LineJson {
  class: Text? = none,
  charge: Text,
  from_gb: Int? = none,
  up_to_gb: Int? = none,
  quantity: Text,
  unit: Text,
  price: Text,
  per: Text,
  amount: Text,
}

data CostlierJson {
  key: Text,
  used_classes: List<Text>,
  cost: Text,
  better_class: Text,
  better_cost: Text,
  extra: Text,
  cost_to_date: Text,
  better_cost_to_date: Text,
  causes: List<Text>,
}

data ActivityJson { name: Text, actions: Text, bytes: Text, early_removal: Text }

pub fn render(bill: Bill) -> Text {
  document = BillJson {
    month: bill.month,
    first_day: if bill.is_calendar_month() { none } else { bill.first_day },
    last_day: if bill.is_calendar_month() { none } else { bill.last_day },
    currency: bill.currency,
    lines: bill.lines.map(line_json),
    total: "{bill.total}",
    costlier: bill.costlier.map(costlier_json),
    lifecycle: if bill.lifecycle.is_empty() { none } else { bill.lifecycle.map(activity_json) },
  }

  json.encode(document) + "\n"
}

fn line_json(line: Line) -> LineJson {
  (unit, unit_size) = match line.item.unit() {
    :byte_microseconds => ("byte_hours", micros_per_hour)
    :bytes => ("bytes", 1)
    :requests => ("requests", 1)
  }

  denominator = exact.whole(unit_size)
  shown = LineJson {
    charge: "transfer",
    quantity: Fraction(line.quantity, denominator).mixed(),
    unit,
    price: line.price.text().without_trailing_zeros(),
    per: Fraction(line.per, denominator).mixed(),
    amount: "{line.amount}",
  }

  match line.item {
    :class(name, charge) => LineJson { ..shown, class: name, charge: charge.name }
    :transfer(from_gb, up_to_gb) => LineJson { ..shown, from_gb, up_to_gb }
  }
}

fn costlier_json(found: Costlier) -> CostlierJson {
  CostlierJson {
    key: found.key,
    used_classes: found.used_classes,
    cost: found.cost.to_fixed(12),
    better_class: found.better_class,
    better_cost: found.better_cost.to_fixed(12),
    extra: found.extra.to_fixed(12),
    cost_to_date: found.cost_to_date.to_fixed(12),
    better_cost_to_date: found.better_cost_to_date.to_fixed(12),
    causes: found.causes.map(cause => Text(cause.name)),
  }
}

fn activity_json(rule: Activity) -> ActivityJson {
  ActivityJson {
    name: rule.name,
    actions: "{rule.actions}",
    bytes: "{rule.bytes}",
    early_removal: rule.early_removal.to_fixed(12),
  }
}
