// The lines that a bill should have, given what `billing.due` counts. Only claims use this module.
import ../bill { Item }
import ../history { Object }
import ../prices { PriceTable, StorageClass }
import ../usage { Charge }
import ../versions { Period }
import ./billing
import ./meters { Meter }

// A line, apart from its amount. The price is in a Price's units, for `per` of the quantity.
pub spec data Entry { item: Item, quantity: Int, price: Int, per: Int }

pub spec fn entries(objects: [Object], table: PriceTable, period: Period) -> [Entry] {
  sent = due(:transfer, objects, table, period)
  range_list(0, table.classes.size).flat_map(id => for_class(id, objects, table, period))
    + range_list(0, table.transfer.size).flat_map(i => for_tier(i, sent, table))
}

pub spec fn due(meter: Meter, objects: [Object], table: PriceTable, period: Period) -> Int {
  objects.sum(object => billing.due(meter, object, table, period))
}

pub spec fn for_class(id: Int, objects: [Object], table: PriceTable, period: Period) -> [Entry] {
  class = table.classes.get(id) else return []
  Charge.all.flat_map(
    charge => for_charge(charge, class, due(:class(id, charge), objects, table, period), table)
  )
}

pub spec fn for_charge(
  charge: Charge,
  class: StorageClass,
  quantity: Int,
  table: PriceTable,
) -> [Entry] {
  if quantity == 0 { return [] }
  item = Item.class(class.name, charge)
  [Entry { item, quantity, price: price(charge, class), per: per(charge, table) }]
}

// A tier has the bytes from its own start to the next one's.
pub spec fn for_tier(i: Int, sent: Int, table: PriceTable) -> [Entry] {
  tier = table.transfer.get(i) else return []
  up_to_gb = table.transfer.get(i + 1)?.from_gb
  top = if up_to_gb is some(gb) { min(sent, gb * table.bytes_per_gb) } else { sent }
  quantity = top - tier.from_gb * table.bytes_per_gb
  if quantity <= 0 { return [] }
  item = Item.transfer(tier.from_gb, up_to_gb)
  [Entry { item, quantity, price: tier.per_gb.units, per: table.bytes_per_gb }]
}

pub spec fn price(charge: Charge, class: StorageClass) -> Int {
  match charge {
    :storage | :old_versions | :padding | :early_removal => class.per_gb_month.units
    :writes => class.per_1000_writes.units
    :reads => class.per_1000_reads.units
    :moves_in => class.per_1000_moves_in.units
    :deletes => class.per_1000_deletes.units
    :retrieval => class.per_gb_retrieved.units
  }
}

pub spec fn per(charge: Charge, table: PriceTable) -> Int {
  match charge {
    :storage | :old_versions | :padding | :early_removal =>
      table.bytes_per_gb * table.hours_per_month * 3_600_000_000
    :writes | :reads | :moves_in | :deletes => 1_000
    :retrieval => table.bytes_per_gb
  }
}

// A cost is counted in parts of the currency that are small enough for every cost to be whole.
pub spec fn parts_per_unit(table: PriceTable) -> Int { per(:storage, table) * 10_000_000_000 }

// The exact cost of one byte-microsecond, one request or one byte, in those parts.
pub spec fn unit_cost(charge: Charge, class: StorageClass, table: PriceTable) -> Int {
  scale = match charge {
    :storage | :old_versions | :padding | :early_removal => 1
    :writes | :reads | :moves_in | :deletes =>
      table.bytes_per_gb * table.hours_per_month * 3_600_000
    :retrieval => table.hours_per_month * 3_600_000_000
  }

  price(charge, class) * scale
}

// What an object costs, apart from transfer. With `only`, that's for just the one charge.
pub spec fn cost(object: Object, only: Charge?, table: PriceTable, period: Period) -> Int {
  range_list(0, table.classes.size).sum(id => Charge.all.sum(charge => {
    billing.due(:class(id, charge), object, table, period) * counted(id, charge, only, table)
  }))
}

pub spec fn counted(id: Int, charge: Charge, only: Charge?, table: PriceTable) -> Int {
  opaque
  class = table.classes.get(id) else return 0
  if charge == (only else charge) { unit_cost(charge, class, table) } else { 0 }
}
