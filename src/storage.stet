// Measures what one stay in a class is billed for. Everything is counted in byte-microseconds,
// which are whole numbers, so byte-hours never have to be rounded.
import big { Nat }
import ./exact
import ./prices { Count, StorageClass }
import ./time_units { micros_per_day }
import ./versions { Period, Stay, Version, overlap }

pub data StayUsage {
  current: Nat,   // The version's own bytes, while it was current.
  retained: Nat,  // The same, while it was an old version.
  padding: Nat,   // The bytes that bring it up to the class's minimum size.
  unserved: Nat,  // The padded size, for the rest of a minimum stay that ended in the period.
}

pub fn measure(version: Version, stay: Stay, class: StorageClass, period: Period) -> StayUsage {
  spec present = overlap(stay.from, stay.until, period)
  spec billable_size = max(version.size, class.minimum_bytes)

  // Every byte is counted for every microsecond, whether the version is current or old.
  claim result.current.value() + result.retained.value() == version.size * present
  claim result.retained.value() == version.size * stay.time_as_old(period)
  claim version.size * present + result.padding.value() == billable_size * present

  // Only the period in which a stay ends has an early removal charge.
  claim result.unserved.value()
    == if stay.until is some(end) and period.from <= end < period.until {
      billable_size * max(0, minimum_micros(class) - (end.micros() - stay.from.micros()))
    } else {
      0
    }

  present_micros = stay.micros_in(period)
  old_micros = stay.old_micros_in(period)
  StayUsage {
    current: exact.product(version.size, present_micros - old_micros),
    retained: exact.product(version.size, old_micros),
    padding: exact.product(padded(version.size, class) - version.size, present_micros),
    unserved: if stay.until is some(end) and period.has(end) {
      early_removal(version.size, class, stay.from, end)
    } else {
      Nat.zero()
    },
  }
}

// Returns what a version is billed for leaving a class at `end`, having come there at `start`.
pub fn early_removal(size: Count, class: StorageClass, start: Moment, end: Moment) -> Nat {
  served = end.micros() - start.micros()
  unserved = max(i128(class.minimum_days) * micros_per_day - served, 0)
  exact.product(padded(size, class), unserved)
}

fn padded(size: Count, class: StorageClass) -> Count { max(size, class.minimum_bytes) }

pub spec fn minimum_micros(class: StorageClass) -> Int { class.minimum_days * 86_400 * 1_000_000 }

spec fn StayUsage.total(self) -> Int {
  @current.value() + @retained.value() + @padding.value() + @unserved.value()
}

// Over its whole length, a stay is billed for the time it took or the minimum, whichever is longer.
// So leaving early never costs more than staying until the minimum is served.
pub proof fn a_stay_pays_its_length_or_the_minimum(
  version: Version,
  stay: Stay,
  class: StorageClass,
  all: Period,
) {
  claim if stay.until is some(end) and all.from <= stay.from and end < all.until {
    measure(version, stay, class, all).total()
      == max(version.size, class.minimum_bytes)
        * max(end.micros() - stay.from.micros(), minimum_micros(class))
  }

  prove if stay.until is some(end) and all.from <= stay.from and end < all.until {
    overlap(stay.from, stay.until, all) == end.micros() - stay.from.micros()
  }
}
