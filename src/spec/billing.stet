// The billing rules, stated on an object's events alone. Only claims use this module.
//
// The code works out each version's stays, and measures those. These rules know nothing of stays:
// they go from one event to the next, and bill whatever was held in between.
import ../history { Event, Object, VersionNumber }
import ../prices { ClassId, PriceTable }
import ../storage
import ../versions { Period, Status, overlap }
import ./meters { Meter }

// A version as it is between two events. It has been in its class `since` then.
pub spec data Held { size: Int, class: ClassId, since: Moment, status: Status }

// What a meter counts for an object in a period.
pub spec fn due(meter: Meter, object: Object, table: PriceTable, period: Period) -> Int {
  due_until(meter, object.events, none, object.keeps_versions, table, period)
}

// The same, from the first event up to a time that comes after the last one, or for ever.
pub spec fn due_until(
  meter: Meter,
  events: [Event],
  until: Moment?,
  keeps: Bool,
  table: PriceTable,
  period: Period,
) -> Int {
  event = events.last() else return 0
  earlier = events[..events.size - 1]
  at = event.at()
  once = fees(meter, event, held(earlier, keeps, table), keeps, table)
  due_until(meter, earlier, at, keeps, table, period)
    + (if period.from <= at < period.until { once } else { 0 })
    + bytes_billed(meter, held(events, keeps, table), table) * overlap(at, until, period)
}

// The object's versions after these events, oldest first.
pub spec fn held(events: [Event], keeps: Bool, table: PriceTable) -> [Held] {
  event = events.last() else return []
  earlier = events[..events.size - 1]
  after(event, held(earlier, keeps, table), hidden_by(earlier), keeps, table)
}

// How many versions have had a delete with no number come since their upload.
pub spec fn hidden_by(events: [Event]) -> Int {
  event = events.last() else return 0
  if is_plain_delete(event) {
    events.count(each => each is :put(_))
  } else {
    hidden_by(events[..events.size - 1])
  }
}

pub spec fn is_plain_delete(event: Event) -> Bool {
  event is :delete(delete) and delete.version is none
}

pub spec fn after(
  event: Event,
  before: [Held],
  hidden: Int,
  keeps: Bool,
  table: PriceTable,
) -> [Held] {
  changed = direct_effect(event, before, keeps, table)
  if is_rollback(event, before) { rolled_back(changed, hidden) } else { changed }
}

// Whether it deletes the current version by its number.
pub spec fn is_rollback(event: Event, before: [Held]) -> Bool {
  event is :delete(delete)
    and delete.version is not none
    and subject(event, before) is some(version)
    and version.status is :current
}

// The newest version that's still stored becomes current, unless it's one of the first `hidden`.
pub spec fn rolled_back(versions: [Held], hidden: Int) -> [Held] {
  newest = versions.find_last_where(version => version.status is not :deleted) else return versions
  if newest < hidden { return versions }
  versions.with_item_at(newest, Held { ..versions[newest], status: :current })
}

// An event changes the version that it's about, and a put adds one.
pub spec fn direct_effect(event: Event, before: [Held], keeps: Bool, table: PriceTable) -> [Held] {
  index = position(event, before)
  changed = if subject(event, before) is some(version) {
    before.with_item_at(index, changed_by(event, version, keeps, table))
  } else {
    before
  }

  :put(put) = event else return changed
  changed
    + [Held { size: put.bytes, class: class_of(put.class, table), since: put.at, status: :current }]
}

// The version that an event is about, if it's there. For a put, that's the one that it overwrites.
pub spec fn subject(event: Event, before: [Held]) -> Held? {
  version = try before.get(position(event, before))
  is_there = if number_in(event) is none {
    version.status is :current
  } else {
    version.status is not :deleted
  }

  if is_there { version } else { none }
}

pub spec fn position(event: Event, before: [Held]) -> Int {
  if number_in(event) is some(number) { return number - 1 }
  before.find_where(version => version.status is :current) else -1
}

pub spec fn number_in(event: Event) -> VersionNumber? {
  match event {
    :put(_) => none
    :move(move) => move.version
    :read(read) => read.version
    :delete(delete) => delete.version
  }
}

pub spec fn class_of(name: Str, table: PriceTable) -> ClassId { table.find_class(name) else 0 }

// What an event does to the version that it's about.
pub spec fn changed_by(event: Event, version: Held, keeps: Bool, table: PriceTable) -> Held {
  match event {
    :read(_) => version
    :move(move) => {
      class = class_of(move.class, table)
      if class == version.class { version } else { Held { ..version, class, since: move.at } }
    }
    :put(_) | :delete(_) => {
      is_kept = keeps and number_in(event) is none
      Held { ..version, status: if is_kept { :retained } else { :deleted } }
    }
  }
}

// What goes on a meter in each microsecond for which these versions are held.
pub spec fn bytes_billed(meter: Meter, versions: [Held], table: PriceTable) -> Int {
  versions.sum(version => bytes_of(meter, version, table))
}

pub spec fn bytes_of(meter: Meter, version: Held, table: PriceTable) -> Int {
  :class(class, charge) = meter else return 0
  if class != version.class or version.status is :deleted { return 0 }
  terms = table.classes.get(class) else return 0
  match charge {
    :storage if version.status is :current => version.size
    :old_versions if version.status is :retained => version.size
    :padding => max(0, terms.minimum_bytes - version.size)
    else => 0
  }
}

// What goes on a meter once, at the time of an event.
pub spec fn fees(
  meter: Meter,
  event: Event,
  before: [Held],
  keeps: Bool,
  table: PriceTable,
) -> Int {
  request_fees(meter, event, before, table) + removal_fee(meter, event, before, keeps, table)
}

pub spec fn request_fees(meter: Meter, event: Event, before: [Held], table: PriceTable) -> Int {
  if event is :put(put) { return meter.share(class_of(put.class, table), :writes, 1) }
  version = subject(event, before) else return 0
  match event {
    :put(_) => 0
    :delete(_) => meter.share(version.class, :deletes, 1)
    :move(move) => {
      to = class_of(move.class, table)
      is_upward = table.storage_price(version.class) < table.storage_price(to)
      meter.share(to, :moves_in, if to == version.class { 0 } else { 1 })
        + meter.share(version.class, :retrieval, if is_upward { version.size } else { 0 })
    }
    :read(read) => {
      bytes = read.count * (read.bytes else version.size)
      meter.share(version.class, :reads, read.count)
        + meter.share(version.class, :retrieval, bytes)
        + if meter is :transfer and not read.internal { bytes } else { 0 }
    }
  }
}

pub spec fn removal_fee(
  meter: Meter,
  event: Event,
  before: [Held],
  keeps: Bool,
  table: PriceTable,
) -> Int {
  version = subject(event, before) else return 0
  if not leaves(version, changed_by(event, version, keeps, table)) { return 0 }
  unserved(meter, version, event.at(), table)
}

pub spec fn leaves(was: Held, now: Held) -> Bool {
  now.class != was.class or now.status is :deleted
}

// A version that leaves its class pays for the rest of the minimum stay, at its padded size.
pub spec fn unserved(meter: Meter, was: Held, at: Moment, table: PriceTable) -> Int {
  terms = table.classes.get(was.class) else return 0
  rest = max(0, storage.minimum_micros(terms) - (at.micros() - was.since.micros()))
  meter.share(was.class, :early_removal, max(was.size, terms.minimum_bytes) * rest)
}

// Whether every event could have happened.
pub spec fn is_possible(events: [Event], keeps: Bool, table: PriceTable) -> Bool {
  every i, event in events {
    (i == 0 or events[i - 1].at() <= event.at())
      and can_happen(event, held(events[..i], keeps, table), table)
  }
}

pub spec fn can_happen(event: Event, before: [Held], table: PriceTable) -> Bool {
  match event {
    :put(put) => table.find_class(put.class) is not none
    :move(move) => table.find_class(move.class) is not none and subject(event, before) is not none
    :read(read) => subject(event, before) is some(version) and (read.bytes else 0) <= version.size
    :delete(delete) => (delete.version else 1) <= before.size  // It needn't still be stored.
  }
}

// For proofs: what's billed for ever is what's billed up to a time, and then what's still held.
pub proof fn cut_short(
  meter: Meter,
  events: [Event],
  at: Moment,
  keeps: Bool,
  table: PriceTable,
  period: Period,
) {
  claim due_until(meter, events, none, keeps, table, period)
    == due_until(meter, events, at, keeps, table, period)
      + bytes_billed(meter, held(events, keeps, table), table) * overlap(at, none, period)
}
