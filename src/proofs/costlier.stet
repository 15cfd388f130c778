// Shows that the fractions that are compared are the costs that the rules give.
part of costlier

// What a usage costs, in the parts that invoice.stet counts.
spec fn priced(used: Usage, only: Charge?, table: PriceTable) -> Int {
  range_list(0, table.classes.size).sum(id => Charge.all.sum(charge => {
    used.on(:class(id, charge)) * invoice.counted(id, charge, only, table)
  }))
}

type Entry = MapEntry<(ClassId, Charge), Nat>

spec fn entries_priced(entries: [Entry], only: Charge?, table: PriceTable) -> Int {
  entries.sum(entry => entry.value.value() * invoice.counted(entry.key.0, entry.key.1, only, table))
}

spec fn listed(entries: [Entry], id: Int, charge: Charge) -> Int {
  entries.sum(entry => if entry.key.0 == id and entry.key.1 == charge {
    entry.value.value()
  } else {
    0
  })
}

spec fn class_priced(entries: [Entry], id: Int, only: Charge?, table: PriceTable) -> Int {
  Charge.all.sum(charge => listed(entries, id, charge) * invoice.counted(id, charge, only, table))
}

// The entries can be added up class by class.
proof fn priced_by_class(entries: [Entry], only: Charge?, table: PriceTable) {
  spec ids = range_list(0, table.classes.size)
  claim entries_priced(entries, only, table)
    == ids.sum(id => class_priced(entries, id, only, table))

  last = entries.last() else return
  earlier = entries[..entries.size - 1]
  priced_by_class(earlier, only, table)
  prove every id in ids {
    class_priced(entries, id, only, table)
      == class_priced(earlier, id, only, table)
        + if id == last.key.0 { entries_priced([last], only, table) } else { 0 }
  } by {
    one_more_entry(earlier, last, id, only, table)
  }

  if last.key.0 < ids.size {
    sum_differs_at(
      ids,
      last.key.0,
      id => class_priced(entries, id, only, table),
      id => class_priced(earlier, id, only, table),
    )
  }
}

proof fn one_more_entry(entries: [Entry], last: Entry, id: Int, only: Charge?, table: PriceTable) {
  claim class_priced(entries + [last], id, only, table)
    == class_priced(entries, id, only, table)
      + if id == last.key.0 { entries_priced([last], only, table) } else { 0 }

  prove every charge in Charge.all {
    listed(entries + [last], id, charge)
      == listed(entries, id, charge)
        + if last.key.0 == id and last.key.1 == charge { last.value.value() } else { 0 }
  }

  sum_differs_at(
    Charge.all,
    Int(last.key.1),
    charge => listed(entries + [last], id, charge) * invoice.counted(id, charge, only, table),
    charge => listed(entries, id, charge) * invoice.counted(id, charge, only, table),
  )
}

proof fn listed_once(used: Usage, id: ClassId, charge: Charge) {
  claim listed(used.quantities.entry_list(), id, charge) == used.on(:class(id, charge))
}

proof fn priced_by_entries(used: Usage, only: Charge?, table: PriceTable) {
  spec entries = used.quantities.entry_list()
  claim entries_priced(entries, only, table) == priced(used, only, table)

  priced_by_class(entries, only, table)
  prove every id in 0..table.classes.size {
    every charge in Charge.all { listed(entries, id, charge) == used.on(:class(id, charge)) }
  } by {
    listed_once(used, id, charge)
  }

  prove every id in range_list(0, table.classes.size) {
    class_priced(entries, id, only, table) == Charge.all.sum(
      charge => used.on(:class(id, charge)) * invoice.counted(id, charge, only, table)
    )
  } by {
    sum_same(
      Charge.all,
      charge => listed(entries, id, charge) * invoice.counted(id, charge, only, table),
      charge => used.on(:class(id, charge)) * invoice.counted(id, charge, only, table),
    )
  }
}

// Fractions that are whole numbers of the same parts add up as those numbers do.
proof fn sum_in_parts(a: Fraction, b: Fraction, sum: Fraction, x: Int, y: Int, unit: Int) {
  require a.is_worth(x, unit), b.is_worth(y, unit)
  require sum.is_worth(a.over(b) + b.over(a), a.denominator.value() * b.denominator.value())
  claim sum.is_worth(x + y, unit)

  bottom = a.denominator.value() * b.denominator.value()
  cross(a, b, x, unit)
  cross(b, a, y, unit)
  rescale(sum, a.over(b) + b.over(a), bottom, x + y, unit)
}

proof fn cross(a: Fraction, b: Fraction, x: Int, unit: Int) {
  require a.is_worth(x, unit)
  claim a.over(b) * unit == x * (a.denominator.value() * b.denominator.value())
}

proof fn rescale(a: Fraction, top: Int, bottom: Int, parts: Int, unit: Int) {
  require a.is_worth(top, bottom), bottom > 0, top * unit == parts * bottom
  claim a.is_worth(parts, unit)

  prove a.numerator.value() * bottom * unit == top * unit * a.denominator.value()
  prove a.numerator.value() * unit * bottom == parts * a.denominator.value() * bottom
}
