// The storage division's price table. A table that breaks a rule here can't be read or built.
import json { Json }

// A price, in units of the table's currency.
pub type Price = Decimal(10) where it >= 0, "can't be negative"

pub type Count = Int where it >= 0
pub type Positive = Int where it >= 1
pub type Name = Text where not it.is_blank(), "can't be blank"

// A class's position in its price table.
pub type ClassId = Size

pub data StorageClass {
  name: Name,
  per_gb_month: Price,
  minimum_bytes: Count = 0,  // A smaller object is billed as if it had this size.
  minimum_days: Count = 0,   // A version that leaves sooner is billed for the rest.
  per_gb_retrieved: Price = 0,
  per_1000_writes: Price = 0,
  per_1000_reads: Price = 0,
  per_1000_moves_in: Price = 0,
  per_1000_deletes: Price = 0,
}

// The price of the month's transfer from `from_gb` up to where the next tier starts.
pub data Tier { from_gb: Count, per_gb: Price }

pub type Tiers = List<Tier>
  where it.size > 0 and it[0].from_gb == 0, "must start with a tier whose from_gb is 0",
    every i in 1..it.size { it[i - 1].from_gb < it[i].from_gb }, "must be in rising order"

pub type Classes = List<StorageClass>
  where it.size > 0, "can't be empty",
    Set.of(it.map(class => class.name)).size == it.size, "must have different names"

pub data PriceTable {
  currency: Name,
  bytes_per_gb: Positive = 1 << 30,
  hours_per_month: Positive = 730,
  classes: Classes,
  transfer: Tiers,
}

pub PriceTable is Json

// Unknown fields are refused, since a misspelled fee would otherwise be free.
pub fn PriceTable.from_json(source: [u8]) -> PriceTable fails json.Error {
  json.decode_strict<PriceTable>(source)
}

internal fn PriceTable.find_class(self, name: Str) -> ClassId? {
  claim if result is some(id) {
    @classes[id].name == name
  } else {
    every class in @classes { class.name != name }
  }

  @classes.find_where(class => class.name == name)
}

// Classes are ranked by their storage price alone.
internal fn PriceTable.is_cheaper(self, class: ClassId, than: ClassId) -> Bool {
  claim result == (@storage_price(class) < @storage_price(than))

  @classes[class].per_gb_month < @classes[than].per_gb_month
}

// In a Price's units, or 0 for a class that isn't in the table.
internal spec fn PriceTable.storage_price(self, class: ClassId) -> Int {
  if @classes.get(class) is some(terms) { terms.per_gb_month.units } else { 0 }
}
