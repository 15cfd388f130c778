// Puts a price on a quantity, exactly.
import big { Nat }
import ./exact { Fraction }
import ./prices { Price, PriceTable, StorageClass }
import ./spec/invoice
import ./time_units { micros_per_hour }
import ./usage { Charge, Unit }

// A Price is a whole number of these parts of the currency.
const price_parts = 10_000_000_000

// Returns how many units a price is for: a GB-month, a GB or 1,000 requests.
pub fn units_per_price(unit: Unit, table: PriceTable) -> Nat {
  claim result.value() == match unit {
    :byte_microseconds => table.bytes_per_gb * table.hours_per_month * 3_600 * 1_000_000
    :bytes => table.bytes_per_gb
    :requests => 1_000
  }

  match unit {
    :byte_microseconds =>
      exact.product(table.bytes_per_gb, table.hours_per_month).mul(exact.whole(micros_per_hour))
    :bytes => exact.whole(table.bytes_per_gb)
    :requests => exact.whole(1_000)
  }
}

pub fn cost(quantity: Nat, price: Price, per: Nat) -> Fraction {
  require not per.is_zero()

  Fraction(quantity.mul(exact.whole(price.units)), per.mul(exact.whole(price_parts)))
}

pub fn cost_for(class: StorageClass, charge: Charge, quantity: Nat, table: PriceTable) -> Fraction {
  claim result.is_worth(
    quantity.value() * invoice.unit_cost(charge, class, table),
    invoice.parts_per_unit(table),
  )

  cost(quantity, charge.price_in(class), units_per_price(charge.unit, table))
}
