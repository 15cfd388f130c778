// Shows that the fractions that are compared are the costs that the rules give.
part of costlier

// What a usage costs, in the parts that spec/invoice.stet counts.
spec fn priced(used: Usage, only: Charge?, table: PriceTable) -> Int {
  range_list(0, table.classes.size).sum(id => Charge.all.sum(charge => {
    used.on(:class(id, charge)) * invoice.counted(id, charge, only, table)
  }))
}

type Entry = MapEntry<(ClassId, Charge), Nat>

spec fn entries_priced(entries: [Entry], only: Charge?, table: PriceTable) -> Int {
  entries.sum(entry => entry.value.value() * invoice.counted(entry.key.0, entry.key.1, only, table))
}

spec fn listed(entries: [Entry], id: Int, charge: Charge) -> Int {
  entries.sum(entry => if entry.key.0 == id and entry.key.1 == charge {
    entry.value.value()
  } else {
    0
  })
}

spec fn class_priced(entries: [Entry], id: Int, only: Charge?, table: PriceTable) -> Int {
  Charge.all.sum(charge => listed(entries, id, charge) * invoice.counted(id, charge, only, table))
}

// The entries can be added up class by class.
proof fn priced_by_class(entries: [Entry], only: Charge?, table: PriceTable) {
  spec ids = range_list(0, table.classes.size)
  claim entries_priced(entries, only, table)
    == ids.sum(id => class_priced(entries, id, only, table))

  last = entries.last() else return
  earlier = entries[..entries.size - 1]
  priced_by_class(earlier, only, table)
  prove every id in ids {
    class_priced(entries, id, only, table)
      == class_priced(earlier, id, only, table)
        + if id == last.key.0 { entries_priced([last], only, table) } else { 0 }
  } by {
    one_more_entry(earlier, last, id, only, table)
  }

  if last.key.0 < ids.size {
    sum_differs_at(
      ids,
      last.key.0,
      id => class_priced(entries, id, only, table),
      id => class_priced(earlier, id, only, table),
    )
  }
}

proof fn one_more_entry(entries: [Entry], last: Entry, id: Int, only: Charge?, table: PriceTable) {
  claim class_priced(entries + [last], id, only, table)
    == class_priced(entries, id, only, table)
      + if id == last.key.0 { entries_priced([last], only, table) } else { 0 }

  sum_differs_at(
    Charge.all,
    Int(last.key.1),
    charge => listed(entries + [last], id, charge) * invoice.counted(id, charge, only, table),
    charge => listed(entries, id, charge) * invoice.counted(id, charge, only, table),
  )
}

proof fn priced_by_entries(used: Usage, only: Charge?, table: PriceTable) {
  spec entries = used.quantities.entry_list()
  claim entries_priced(entries, only, table) == priced(used, only, table)

  priced_by_class(entries, only, table)

  prove every id in range_list(0, table.classes.size) {
    class_priced(entries, id, only, table) == Charge.all.sum(
      charge => used.on(:class(id, charge)) * invoice.counted(id, charge, only, table)
    )
  } by {
    sum_same(
      Charge.all,
      charge => listed(entries, id, charge) * invoice.counted(id, charge, only, table),
      charge => used.on(:class(id, charge)) * invoice.counted(id, charge, only, table),
    )
  }
}

proof fn priced_as_due(
  used: Usage,
  object: Object,
  only: Charge?,
  table: PriceTable,
  period: Period,
) {
  about priced(used, only, table), used.is_of(object, table, period)

  require used.is_of(object, table, period)

  claim priced(used, only, table) == invoice.cost(object, only, table, period)
}

spec fn name_if_used(id: Int, used: Usage, class: Int, table: PriceTable) -> [Text] {
  terms = table.classes.get(id) else return []
  is_used = any charge in Charge.all { used.on(:class(id, charge)) > 0 }
  if comparison.is_below(id, class, table) and is_used { [terms.name] } else { [] }
}

proof fn below_as_due(used: Usage, object: Object, class: Int, table: PriceTable, period: Period) {
  require used.is_of(object, table, period)

  spec names =
    range_list(0, table.classes.size).flat_map(id => name_if_used(id, used, class, table))
  claim names == comparison.used_below(object, class, table, period)
  claim comparison.is_compared(object, class, table, period) == (names.size > 0)

  prove every id in range_list(0, table.classes.size) {
    name_if_used(id, used, class, table)
      == comparison.name_if_used(id, object, class, table, period)
  }
}

// It's the best of the first `count` classes, or none if none of those is compared.
spec fn is_best_of(
  best: Alternative?,
  count: Int,
  object: Object,
  table: PriceTable,
  period: Period,
) -> Bool {
  found = best
    else return every class in 0..count { not comparison.is_compared(object, class, table, period) }
  found.class < count
    and comparison.is_best(object, found.class, count, table, period)
    and found.used.is_of(comparison.raised(object, found.class, table), table, period)
    and found.cost.is_worth(
      comparison.cost_in(object, found.class, table, period),
      invoice.parts_per_unit(table),
    )
}

proof fn all_is_right(
  found: Costlier,
  better: Alternative,
  object: Object,
  used: Usage,
  table: PriceTable,
  period: Period,
) {
  spec unit = invoice.parts_per_unit(table)
  spec cost = invoice.cost(object, none, table, period)
  spec better_cost = comparison.cost_in(object, better.class, table, period)
  spec to_date = comparison.to_date(object, period)
  spec bottom = found.cost.under(better.cost)

  require used.is_of(object, table, period),
    is_best_of(better, table.classes.size, object, table, period)
  require found.key == object.key, found.better_class == table.classes[better.class].name
  require found.cost.is_worth(cost, unit),
    identical(found.better_cost, better.cost),
    better_cost < cost
  require found.extra.is_worth(found.cost.over(better.cost) - better.cost.over(found.cost), bottom)
  require found.cost_to_date.is_worth(invoice.cost(object, none, table, to_date), unit)
  require found.better_cost_to_date.is_worth(
    comparison.cost_in(object, better.class, table, to_date),
    unit,
  )
  require found.used_classes
    == range_list(0, table.classes.size).flat_map(id => name_if_used(id, used, better.class, table))
  require found.causes
    == Charge.all.filter(charge => priced(better.used, charge, table) < priced(used, charge, table))

  claim comparison.is_right(found, object, table, period)

  below_as_due(used, object, better.class, table, period)
  exact.difference_in_parts(found.cost, better.cost, found.extra, cost, better_cost, unit)
}
