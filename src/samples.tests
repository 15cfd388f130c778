// A price table and short ways to write events and rules, for the other tests.
import time
import ./history { Delete, Event, History, Move, Object, Put, Read, VersionNumber }
import ./lifecycle { Rule }
import ./prices { Count, PriceTable, StorageClass, Tier }
import ./timeline
import ./writer

pub const gb = 1_000_000_000
pub const hot = 0
pub const cool = 1
pub const archive = 2

// With 30-day months, a GB that's kept for all of June costs exactly its class's price.
pub fn sample_table() -> PriceTable {
  PriceTable {
    currency: "USD",
    bytes_per_gb: gb,
    hours_per_month: 720,
    classes: [
      StorageClass { name: "hot", per_gb_month: 0.02, per_1000_writes: 5, per_1000_reads: 0.4 },
      StorageClass {
        name: "cool",
        per_gb_month: 0.01,
        minimum_bytes: 128_000,
        minimum_days: 30,
        per_gb_retrieved: 0.01,
        per_1000_writes: 5,
        per_1000_reads: 1,
        per_1000_moves_in: 10,
      },
      StorageClass {
        name: "archive",
        per_gb_month: 0.002,
        minimum_days: 180,
        per_gb_retrieved: 0.05,
        per_1000_writes: 5,
        per_1000_reads: 10,
        per_1000_moves_in: 50,
        per_1000_deletes: 20,
      },
    ],
    transfer: [
      Tier { from_gb: 0, per_gb: 0 },
      Tier { from_gb: 100, per_gb: 0.09 },
      Tier { from_gb: 1_000, per_gb: 0.05 },
    ],
  }
}

// Its classes aren't in order of price, and "east" and "west" have the same terms.
pub fn unordered_table() -> PriceTable {
  PriceTable {
    ..sample_table(),
    classes: [
      StorageClass { name: "east", per_gb_month: 0.01, per_gb_retrieved: 0.01 },
      StorageClass { name: "vault", per_gb_month: 0.002, per_gb_retrieved: 0.05 },
      StorageClass { name: "west", per_gb_month: 0.01, per_gb_retrieved: 0.01 },
      StorageClass { name: "fast", per_gb_month: 0.04 },
    ],
  }
}

pub const june = time.YearMonth { year: 2026, month: 6 }

// Day 0 is the start of June, and day 30 is the start of July.
pub fn day(count: Int) -> Moment { june.first_day().start_of_day() + 24h * count }

pub fn put(on: Int, bytes: Count, class: Str) -> Event { :put(Put { at: day(on), bytes, class }) }

pub fn move(on: Int, class: Str, version: VersionNumber? = none) -> Event {
  :move(Move { at: day(on), class, version })
}

pub fn get(on: Int, version: VersionNumber? = none) -> Event {
  :read(Read { at: day(on), version })
}

pub fn delete(on: Int, version: VersionNumber? = none) -> Event {
  :delete(Delete { at: day(on), version })
}

pub fn expire(after_days: Int) -> Rule { Rule { name: "expire", after_days, op: :delete } }

pub fn trim(after_days: Int, keep_newest: Int = 0) -> Rule {
  Rule { name: "trim", after_days, op: :delete, old: true, keep_newest }
}

pub fn transition(after_days: Int, class: Str) -> Rule {
  Rule { name: "to {class}", after_days, op: :move, class }
}

pub fn plain(take events: List<Event>) -> Object { Object { key: "a", events } }

pub fn versioned(take events: List<Event>) -> Object {
  Object { key: "a", keeps_versions: true, events }
}

// Returns the number of the object's first impossible event, and what's wrong with it.
pub fn refusal(object: Object, lifecycle: [Rule] = []) -> Text {
  {
    if lifecycle.is_empty() {
      _ = timeline.replay(object, sample_table())
    } else {
      _ = writer.write_out(object, lifecycle, sample_table())
    }
  } catch e {
    return "{e.number}: {e.mistake}"
  }

  "accepted"
}

// In a month of these, "moved" is named for two classes, "small" for one, and "busy" reaches the
// last tier of transfer.
pub fn varied_history() -> History {
  History {
    objects: [
      Object { key: "small", events: [put(-9, 1_000, "cool")] },
      Object { key: "busy", events: [put(-9, 2_000 * gb, "hot"), get(1)] },
      Object { key: "moved", events: [put(-9, gb, "archive"), move(15, "cool"), get(16), get(17)] },
    ],
  }
}
