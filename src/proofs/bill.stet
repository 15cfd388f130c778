// Shows that the lines that are made from a Usage are those that the billing rules call for, and
// that the named objects can be sorted.
part of bill

spec fn is_due(used: Usage, objects: [Object], table: PriceTable, period: Period) -> Bool {
  every meter: Meter { used.on(meter) == invoice.due(meter, objects, table, period) }
}

spec fn used_in(id: Int, charges: [Charge], used: Usage, table: PriceTable) -> [Entry] {
  class = table.classes.get(id) else return []
  charges.flat_map(charge => invoice.for_charge(charge, class, used.on(:class(id, charge)), table))
}

proof fn same_entries(used: Usage, objects: [Object], table: PriceTable, period: Period) {
  require is_due(used, objects, table, period)

  spec ids = range_list(0, table.classes.size)
  claim ids.flat_map(id => used_in(id, Charge.all, used, table))
    == ids.flat_map(id => invoice.for_class(id, objects, table, period))
  claim used.transferred_bytes.value() == invoice.due(:transfer, objects, table, period)

  prove every id in ids {
    used_in(id, Charge.all, used, table) == invoice.for_class(id, objects, table, period)
  }
}

// Comparing the extra costs as fractions puts them in one order, which a sort needs.
proof fn extras_have_an_order(named: [Costlier]) {
  claim is_strict_weak_order(named, (a, b) => b.extra.over(a.extra) < a.extra.over(b.extra))

  prove every a in named {
    every b in named {
      every c in named {
        c.extra.over(a.extra) >= a.extra.over(c.extra)
          or b.extra.over(a.extra) < a.extra.over(b.extra)
          or c.extra.over(b.extra) < b.extra.over(c.extra)
      }
    }
  } by {
    exact.one_is_less(c.extra, b.extra, a.extra)
  }
}
