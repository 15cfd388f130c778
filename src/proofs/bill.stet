// Shows that the lines that are made from a Usage are those that the rules call for.
part of bill

spec fn is_due(used: Usage, objects: [Object], table: PriceTable, period: Period) -> Bool {
  every meter: Meter { used.on(meter) == invoice.due(meter, objects, table, period) }
}

spec fn used_in(id: Int, charges: [Charge], used: Usage, table: PriceTable) -> [Entry] {
  class = table.classes.get(id) else return []
  charges.flat_map(charge => invoice.for_charge(charge, class, used.on(:class(id, charge)), table))
}

proof fn same_entries(used: Usage, objects: [Object], table: PriceTable, period: Period) {
  require is_due(used, objects, table, period)

  spec ids = range_list(0, table.classes.size)
  claim ids.flat_map(id => used_in(id, Charge.all, used, table))
    == ids.flat_map(id => invoice.for_class(id, objects, table, period))
  claim used.transferred_bytes.value() == invoice.due(:transfer, objects, table, period)

  prove every id in ids {
    used_in(id, Charge.all, used, table) == invoice.for_class(id, objects, table, period)
  }
}
