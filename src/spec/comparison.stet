// Which objects a bill should name, and what it should say of them. Only claims use this module.
import ../costlier { Costlier }
import ../history { Event, Move, Object, Put }
import ../prices { PriceTable }
import ../usage { Charge }
import ../versions { Period }
import ./billing
import ./invoice

// The same history, with `class` in place of every class that's cheaper than it.
pub spec fn raised(object: Object, class: Int, table: PriceTable) -> Object {
  Object { ..object, events: object.events.map(event => raised_event(event, class, table)) }
}

pub spec fn raised_event(event: Event, class: Int, table: PriceTable) -> Event {
  terms = table.classes.get(class) else return event
  match event {
    :put(put) if is_below(billing.class_of(put.class, table), class, table) =>
      :put(Put { ..put, class: terms.name })
    :move(move) if is_below(billing.class_of(move.class, table), class, table) =>
      :move(Move { ..move, class: terms.name })
    else => event
  }
}

pub spec fn is_below(id: Int, class: Int, table: PriceTable) -> Bool {
  table.classes.get(id) is some(a)
    and table.classes.get(class) is some(b)
    and a.per_gb_month < b.per_gb_month
}

// The names of the classes below `class` that the object is billed for.
pub spec fn used_below(object: Object, class: Int, table: PriceTable, period: Period) -> [Text] {
  range_list(0, table.classes.size).flat_map(id => name_if_used(id, object, class, table, period))
}

pub spec fn name_if_used(
  id: Int,
  object: Object,
  class: Int,
  table: PriceTable,
  period: Period,
) -> [Text] {
  terms = table.classes.get(id) else return []
  is_used = any charge in Charge.all { billing.due(:class(id, charge), object, table, period) > 0 }
  if is_below(id, class, table) and is_used { [terms.name] } else { [] }
}

// An object is compared with a class only if it was billed for a cheaper one.
pub spec fn is_compared(object: Object, class: Int, table: PriceTable, period: Period) -> Bool {
  opaque
  used_below(object, class, table, period).size > 0
}

pub spec fn cost_in(object: Object, class: Int, table: PriceTable, period: Period) -> Int {
  opaque
  invoice.cost(raised(object, class, table), none, table, period)
}

// Whether it used a cheaper class than some other, and would have cost less in that other.
pub spec fn is_costlier(object: Object, table: PriceTable, period: Period) -> Bool {
  any class in 0..table.classes.size {
    is_compared(object, class, table, period)
      and cost_in(object, class, table, period) < invoice.cost(object, none, table, period)
  }
}

// Of the first `among` classes, none that's compared costs less, and no earlier one costs the same.
pub spec fn is_best(
  object: Object,
  best: Int,
  among: Int,
  table: PriceTable,
  period: Period,
) -> Bool {
  lowest = cost_in(object, best, table, period)
  is_compared(object, best, table, period) and every class in 0..among {
    cost = cost_in(object, class, table, period)
    if is_compared(object, class, table, period) {
      lowest < cost or (lowest == cost and best <= class)
    }
  }
}

// Whether all that a bill says of an object is true.
pub spec fn is_right(found: Costlier, object: Object, table: PriceTable, period: Period) -> Bool {
  opaque
  any class in 0..table.classes.size { is_right_for(class, found, object, table, period) }
}

pub spec fn is_right_for(
  class: Int,
  found: Costlier,
  object: Object,
  table: PriceTable,
  period: Period,
) -> Bool {
  terms = table.classes.get(class) else return false
  unit = invoice.parts_per_unit(table)
  cost = invoice.cost(object, none, table, period)
  better_cost = cost_in(object, class, table, period)
  found.key == object.key
    and found.better_class == terms.name
    and is_best(object, class, table.classes.size, table, period)
    and better_cost < cost
    and found.cost.is_worth(cost, unit)
    and found.better_cost.is_worth(better_cost, unit)
    and found.extra.is_worth(cost - better_cost, unit)
    and found.cost_to_date.is_worth(
      invoice.cost(object, none, table, to_date(object, period)),
      unit,
    )
    and found.better_cost_to_date.is_worth(
      cost_in(object, class, table, to_date(object, period)),
      unit,
    )
    and found.used_classes == used_below(object, class, table, period)
    and found.causes == causes(object, raised(object, class, table), table, period)
}

// From the object's first event to the end of the period.
pub spec fn to_date(object: Object, period: Period) -> Period {
  first = object.events.first() else return period
  Period { from: min(first.at(), period.until), until: period.until }
}

// The charges that would have been lower in the other history.
pub spec fn causes(object: Object, other: Object, table: PriceTable, period: Period) -> [Charge] {
  Charge.all.filter(
    charge => invoice.cost(other, charge, table, period)
      < invoice.cost(object, charge, table, period)
  )
}

pub spec fn costlier_keys(objects: [Object], table: PriceTable, period: Period) -> [Text] {
  objects.filter(object => is_costlier(object, table, period)).map(object => object.key)
}

pub spec fn are_right(
  named: [Costlier],
  objects: [Object],
  table: PriceTable,
  period: Period,
) -> Bool {
  every found in named {
    any object in objects { is_right(found, object, table, period) }
  }
}
