// How the model puts a price on a quantity.
import ../prices { PriceTable }
import ./inputs { Class, an_hour }

// Costs are counted in parts of a cent that are small enough for all of them to be whole. A price's
// last digit is worth one part for each byte-microsecond of a GB-month.
pub fn micros_per_month(table: PriceTable) -> i128 { table.hours_per_month * an_hour }

pub fn parts_per_cent(table: PriceTable) -> i128 {
  micros_per_month(table) * table.bytes_per_gb * 100_000_000
}

pub fn cost(table: PriceTable, class: Class, charge: Str, quantity: i128) -> i128 {
  terms = table.classes[Int(class)]
  per_request = micros_per_month(table) * table.bytes_per_gb / 1_000
  match charge {
    "writes" => quantity * terms.per_1000_writes.units * per_request
    "reads" => quantity * terms.per_1000_reads.units * per_request
    "moves_in" => quantity * terms.per_1000_moves_in.units * per_request
    "deletes" => quantity * terms.per_1000_deletes.units * per_request
    "retrieval" => quantity * terms.per_gb_retrieved.units * micros_per_month(table)
    else => quantity * terms.per_gb_month.units
  }
}
