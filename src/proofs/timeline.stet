// Shows that a timeline's stays and requests add up to what the billing rules say of its events.
part of timeline

pub spec fn Timeline.held(self) -> [Held] { @versions.map(version => as_held(version)) }

spec fn as_held(version: Version) -> Held {
  status: Status = if version.latest.until is not none {
    :deleted
  } else if version.latest.retired is not none {
    :retained
  } else {
    :current
  }

  Held { size: version.size, class: version.latest.class, since: version.latest.from, status }
}

// Nothing has happened since `now`.
pub spec fn Timeline.is_settled(self, now: Moment) -> Bool {
  every version in @versions {
    version.latest.from <= now and (version.latest.retired else now) <= now
  }
}

// The stack is in order, and has every version that's still stored.
spec fn Timeline.is_stacked(self) -> Bool {
  @hidden <= @versions.size
    and (every index in @stack { index < @versions.size })
    and (every high in 0..@stack.size {
      every low in 0..high { @stack[low] < @stack[high] }
    })
    and (every index, version in @versions {
      version.latest.until is not none or @stack.has(index)
    })
}

// The version that `current` finds is neither old nor deleted, and every other is one of those.
spec fn Timeline.knows_current(self) -> Bool {
  every index, version in @versions {
    (as_held(version).status is :current) == (@current() == index)
  }
}

// Its stack leads to the current version, and to any that could come back.
pub spec fn Timeline.is_consistent(self) -> Bool { @is_stacked() and @knows_current() }

// It has the versions that these events leave, and is ready for another.
pub spec fn Timeline.follows(self, events: [Event], table: PriceTable) -> Bool {
  billing.is_possible(events, @keeps_versions, table)
    and @held() == billing.held(events, @keeps_versions, table)
    and @versions.size == events.count(each => each is :put(_))
    and @hidden == billing.hidden_by(events)
    and @is_consistent()
}

proof fn current_is_subject(timeline: Timeline, event: Event) {
  require timeline.is_stacked(), timeline.knows_current()
  claim if billing.number_in(event) is none {
    billing.position(event, timeline.held())
      == if timeline.current() is some(index) { Int(index) } else { -1 }
  }

  held = timeline.held()
  if timeline.current() is some(index) { prove held[index].status is :current }
}

spec fn has_requests_of(event: Event, was: Timeline, now: Timeline, table: PriceTable) -> Bool {
  every period: Period {
    every meter: Meter {
      fees = billing.request_fees(meter, event, was.held(), table)
      meter.of_requests(now.requests, table, period)
        == meter.of_requests(was.requests, table, period)
          + if period.from <= event.at() < period.until { fees } else { 0 }
    }
  }
}

// Whatever the event did to a version, it did at its own time. A put added one.
pub spec fn has_stays_of(event: Event, was: Timeline, now: Timeline) -> Bool {
  count = was.versions.size
  now.versions.size == count + (if event is :put(_) { 1 } else { 0 })
    and (every i in 0..count {
      now.versions[i] == was.versions[i] or is_change(was.versions[i], now.versions[i], event.at())
    })
    and (every i in count..now.versions.size { is_new(now.versions[i], event.at()) })
}

spec fn is_new(version: Version, at: Moment) -> Bool {
  version.created == at
    and version.earlier.is_empty()
    and begins(version.latest, at)
    and version.latest.retired is none
}

spec fn begins(stay: Stay, at: Moment) -> Bool {
  stay.from == at and stay.until is none and stay.old_times.is_empty()
}

spec fn is_ended(was: Stay, now: Stay, at: Moment) -> Bool {
  now.class == was.class
    and now.from == was.from
    and now.until == at
    and now.retired == was.retired
    and now.old_times == was.old_times
}

spec fn is_retired(was: Stay, now: Stay, at: Moment) -> Bool {
  now.class == was.class
    and now.from == was.from
    and now.until is none
    and was.retired is none
    and now.retired == at
    and now.old_times == was.old_times
}

// At that time, a version was moved, deleted, made an old one or brought back.
spec fn is_change(was: Version, now: Version, at: Moment) -> Bool {
  if now.size != was.size or was.latest.until is not none { return false }
  if now.latest.class != was.latest.class {
    left = now.earlier.last() else return false
    return now.earlier == was.earlier + [left]
      and is_ended(was.latest, left, at)
      and begins(now.latest, at)
      and now.latest.retired == was.latest.retired
  }

  now.earlier == was.earlier
    and (is_ended(was.latest, now.latest, at)
      or is_retired(was.latest, now.latest, at)
      or is_comeback(was, now, at))
}

spec fn is_comeback(was: Version, now: Version, at: Moment) -> Bool {
  since = was.latest.retired else return false
  time = now.latest.old_times.last() else return false
  now.size == was.size
    and now.earlier == was.earlier
    and now.latest.class == was.latest.class
    and now.latest.from == was.latest.from
    and was.latest.until is none
    and as_held(now).status is :current
    and now.latest.old_times == was.latest.old_times + [time]
    and time.from == max(since, was.latest.from)
    and time.until == at
}

proof fn new_version(
  meter: Meter,
  version: Version,
  at: Moment,
  table: PriceTable,
  period: Period,
) {
  require is_new(version, at)
  claim meter.of_version(version, table, period)
    == billing.bytes_of(meter, as_held(version), table) * overlap(at, none, period)
}

// A change leaves the past as it was billed.
proof fn changed_version(
  meter: Meter,
  was: Version,
  now: Version,
  at: Moment,
  table: PriceTable,
  period: Period,
) {
  require is_change(was, now, at), was.latest.from <= at, (was.latest.retired else at) <= at

  spec more =
    billing.bytes_of(meter, as_held(now), table) - billing.bytes_of(meter, as_held(was), table)
  spec fee = if billing.leaves(as_held(was), as_held(now)) {
    billing.unserved(meter, as_held(was), at, table)
  } else {
    0
  }

  claim meter.of_version(now, table, period)
    == meter.of_version(was, table, period)
      + more * overlap(at, none, period)
      + if period.from <= at < period.until { fee } else { 0 }

  if now.latest.class != was.latest.class {
    ended_stay(meter, was, now.earlier[was.earlier.size], at, table, period)
    fresh_stay(meter, now, table, period)
  } else if now.latest.until is not none {
    ended_stay(meter, was, now.latest, at, table, period)
  } else if was.latest.retired is none {
    retired_stay(meter, was, now, at, table, period)
  } else {
    resumed_stay(meter, was, now, at, table, period)
  }
}

// A stay that has just begun is billed from then on.
proof fn fresh_stay(meter: Meter, version: Version, table: PriceTable, period: Period) {
  spec at = version.latest.from

  require begins(version.latest, at), (version.latest.retired else at) <= at

  claim meter.of_stay(version.latest, version.size, table, period)
    == billing.bytes_of(meter, as_held(version), table) * overlap(at, none, period)
}

// To end a stay takes away the time after that, and may add an early removal.
proof fn ended_stay(
  meter: Meter,
  version: Version,
  ended: Stay,
  at: Moment,
  table: PriceTable,
  period: Period,
) {
  require version.latest.until is none, (version.latest.retired else at) <= at
  require is_ended(version.latest, ended, at)
  claim meter.of_stay(ended, version.size, table, period)
    == meter.of_stay(version.latest, version.size, table, period)
      - billing.bytes_of(meter, as_held(version), table) * overlap(at, none, period)
      + if period.from <= at < period.until {
        billing.unserved(meter, as_held(version), at, table)
      } else {
        0
      }

  rest = overlap(at, none, period)
  prove overlap(ended.from, at, period) == overlap(ended.from, none, period) - rest
  prove ended.time_as_old(period)
    == version.latest.time_as_old(period) - if version.latest.retired is none { 0 } else { rest }

  // Taking one charge at a time keeps the search short.
  :class(class, charge) = meter else return
  if class != ended.class or class >= table.classes.size { return }
  spec saved = meter.of_stay(version.latest, version.size, table, period)
    - meter.of_stay(ended, version.size, table, period)
  prove charge is :early_removal
      or saved == billing.bytes_of(meter, as_held(version), table) * rest by {
    cases charge
  }
}

proof fn retired_stay(
  meter: Meter,
  was: Version,
  now: Version,
  at: Moment,
  table: PriceTable,
  period: Period,
) {
  require now.size == was.size, is_retired(was.latest, now.latest, at)
  require was.latest.from <= at, was.latest.until is none

  spec more =
    billing.bytes_of(meter, as_held(now), table) - billing.bytes_of(meter, as_held(was), table)
  claim meter.of_stay(now.latest, now.size, table, period)
    == meter.of_stay(was.latest, was.size, table, period) + more * overlap(at, none, period)
}

// To come back turns the time after that from old to current.
proof fn resumed_stay(
  meter: Meter,
  was: Version,
  now: Version,
  at: Moment,
  table: PriceTable,
  period: Period,
) {
  require is_comeback(was, now, at)

  spec more =
    billing.bytes_of(meter, as_held(now), table) - billing.bytes_of(meter, as_held(was), table)
  claim meter.of_stay(now.latest, now.size, table, period)
    == meter.of_stay(was.latest, was.size, table, period) + more * overlap(at, none, period)

  prove now.latest.time_as_old(period) == was.latest.time_as_old(period) - overlap(at, none, period)
}

// What's added to each version for some time, and a fee for one of them, is added to their sum.
proof fn changes_add_up(
  meter: Meter,
  was: [Version],
  now: [Version],
  time: Int,
  payer: Int,
  fee: Int,
  table: PriceTable,
  period: Period,
) {
  require now.size == was.size
  require every i in 0..was.size {
    fee_in(meter, was[i], now[i], time, table, period) == if i == payer { fee } else { 0 }
  }

  spec more = billing.bytes_billed(meter, now.map(version => as_held(version)), table)
    - billing.bytes_billed(meter, was.map(version => as_held(version)), table)
  claim meter.of_versions(now, table, period)
    == meter.of_versions(was, table, period)
      + more * time
      + if 0 <= payer < was.size { fee } else { 0 }

  if was.size > 0 {
    last = was.size - 1
    changes_add_up(meter, was[..last], now[..last], time, payer, fee, table, period)
    prove fee_in(meter, was[last], now[last], time, table, period)
      == if last == payer { fee } else { 0 }
    last_version(meter, was, table, period)
    last_version(meter, now, table, period)
  }
}

proof fn last_version(meter: Meter, all: [Version], table: PriceTable, period: Period) {
  require all.size > 0

  spec last = all.size - 1
  claim meter.of_versions(all, table, period)
    == meter.of_versions(all[..last], table, period) + meter.of_version(all[last], table, period)
  claim billing.bytes_billed(meter, all.map(version => as_held(version)), table)
    == billing.bytes_billed(meter, all[..last].map(version => as_held(version)), table)
      + billing.bytes_of(meter, as_held(all[last]), table)
}

// What a change adds to a meter, apart from the bytes that it adds for the time that's left.
spec fn fee_in(
  meter: Meter,
  was: Version,
  now: Version,
  time: Int,
  table: PriceTable,
  period: Period,
) -> Int {
  opaque
  more = billing.bytes_of(meter, as_held(now), table) - billing.bytes_of(meter, as_held(was), table)
  meter.of_version(now, table, period) - meter.of_version(was, table, period) - more * time
}

proof fn changed_versions(
  meter: Meter,
  event: Event,
  was: Timeline,
  now: Timeline,
  table: PriceTable,
  period: Period,
) {
  require was.is_settled(event.at()), has_stays_of(event, was, now)
  require now.held() == billing.after(event, was.held(), was.hidden, was.keeps_versions, table)

  spec more =
    billing.bytes_billed(meter, now.held(), table) - billing.bytes_billed(meter, was.held(), table)
  spec fee = billing.removal_fee(meter, event, was.held(), was.keeps_versions, table)
  claim meter.of_versions(now.versions, table, period)
    == meter.of_versions(was.versions, table, period)
      + more * overlap(event.at(), none, period)
      + if period.from <= event.at() < period.until { fee } else { 0 }

  count = was.versions.size
  index = billing.position(event, was.held())
  if event is :put(_) {
    new_version(meter, now.versions[count], event.at(), table, period)
    last_version(meter, now.versions, table, period)
  }

  time = overlap(event.at(), none, period)
  due = if period.from <= event.at() < period.until { fee } else { 0 }
  prove every i in 0..count {
    fee_in(meter, was.versions[i], now.versions[i], time, table, period)
      == if i == index { due } else { 0 }
  } by {
    if now.versions[i] != was.versions[i] {
      changed_version(meter, was.versions[i], now.versions[i], event.at(), table, period)
    }
  }

  changes_add_up(meter, was.versions, now.versions[..count], time, index, due, table, period)
}

spec fn is_billed_as(timeline: Timeline, events: [Event], table: PriceTable) -> Bool {
  every period: Period {
    every meter: Meter {
      meter.of_timeline(timeline, table, period)
        == billing.due_until(meter, events, none, timeline.keeps_versions, table, period)
    }
  }
}

proof fn one_more_event(was: Timeline, now: Timeline, events: [Event], table: PriceTable) {
  require events.size > 0, now.keeps_versions == was.keeps_versions

  spec event = events[events.size - 1]
  spec earlier = events[..events.size - 1]

  require was.is_settled(event.at()), is_billed_as(was, earlier, table)
  require was.hidden == billing.hidden_by(earlier)
  require was.held() == billing.held(earlier, was.keeps_versions, table)
  require is_result_of(event, was, now, table)

  claim is_billed_as(now, events, table)

  prove every period: Period {
    every meter: Meter {
      meter.of_timeline(now, table, period)
        == billing.due_until(meter, events, none, now.keeps_versions, table, period)
    }
  } by {
    changed_versions(meter, event, was, now, table, period)
    billing.cut_short(meter, earlier, event.at(), was.keeps_versions, table, period)
  }
}
