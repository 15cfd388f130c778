// Shows that a timeline's stays and requests add up to what the rules say of its events.
part of timeline

spec fn Timeline.held(self) -> [Held] { @versions.map(version => as_held(version)) }

spec fn as_held(version: Version) -> Held {
  status: rules.Status = if version.latest.until is not none {
    :deleted
  } else if version.latest.retired is not none {
    :retained
  } else {
    :current
  }

  Held { size: version.size, class: version.latest.class, since: version.latest.from, status }
}

// Nothing has happened since `now`.
spec fn Timeline.is_settled(self, now: Moment) -> Bool {
  every version in @versions {
    version.latest.from <= now and (version.latest.retired else now) <= now
  }
}

spec fn has_requests_of(event: Event, was: Timeline, now: Timeline, table: PriceTable) -> Bool {
  every period: Period {
    every meter: Meter {
      fees = rules.request_fees(meter, event, was.held(), table)
      meter.of_requests(now.requests, table, period)
        == meter.of_requests(was.requests, table, period)
          + if period.from <= event.at() < period.until { fees } else { 0 }
    }
  }
}

// The event changed just the version that it's about, and a put added one.
spec fn has_stays_of(event: Event, was: Timeline, now: Timeline) -> Bool {
  count = was.versions.size
  now.versions.size == count + (if event is :put(_) { 1 } else { 0 })
    and (every i in 0..count {
      if i == rules.position(event, was.held()) and rules.subject(event, was.held()) is not none {
        is_change(was.versions[i], now.versions[i], event.at())
      } else {
        now.versions[i] == was.versions[i]
      }
    })
    and (every i in count..now.versions.size { is_new(now.versions[i], event.at()) })
}

spec fn is_new(version: Version, at: Moment) -> Bool {
  version.earlier.is_empty() and version.latest.from == at and as_held(version).status is :current
}

// At that time, a version was moved, deleted or made an old one, or else it was left alone.
spec fn is_change(was: Version, now: Version, at: Moment) -> Bool {
  if now.size != was.size or was.latest.until is not none { return false }
  if now.latest.class != was.latest.class {
    left = now.earlier.last() else return false
    return now.earlier == was.earlier + [left]
      and left.class == was.latest.class
      and left.from == was.latest.from
      and left.until == at
      and now.latest.from == at
      and now.latest.until is none
      and now.latest.retired == was.latest.retired
  }

  now.earlier == was.earlier
    and now.latest.from == was.latest.from
    and if now.latest.retired == was.latest.retired {
      now.latest.until is none or now.latest.until == at
    } else {
      was.latest.retired is none and now.latest.retired == at and now.latest.until is none
    }
}

proof fn new_version(
  meter: Meter,
  version: Version,
  at: Moment,
  table: PriceTable,
  period: Period,
) {
  require is_new(version, at)
  claim meter.of_version(version, table, period)
    == rules.bytes_of(meter, as_held(version), table) * overlap(at, none, period)
}

// A change leaves the past as it was billed.
proof fn changed_version(
  meter: Meter,
  was: Version,
  now: Version,
  at: Moment,
  table: PriceTable,
  period: Period,
) {
  require is_change(was, now, at), was.latest.from <= at, (was.latest.retired else at) <= at

  spec more =
    rules.bytes_of(meter, as_held(now), table) - rules.bytes_of(meter, as_held(was), table)
  spec fee = if rules.leaves(as_held(was), as_held(now)) {
    rules.unserved(meter, as_held(was), at, table)
  } else {
    0
  }

  claim meter.of_version(now, table, period)
    == meter.of_version(was, table, period)
      + more * overlap(at, none, period)
      + if period.from <= at < period.until { fee } else { 0 }

  if now.latest.class != was.latest.class {
    ended_stay(meter, was, now.earlier[was.earlier.size], at, table, period)
    fresh_stay(meter, now, table, period)
  } else if now.latest.until is not none {
    ended_stay(meter, was, now.latest, at, table, period)
  } else if now.latest.retired != was.latest.retired {
    retired_stay(meter, was, now, at, table, period)
  }
}

// A stay that has just begun is billed from then on.
proof fn fresh_stay(meter: Meter, version: Version, table: PriceTable, period: Period) {
  spec at = version.latest.from

  require version.latest.until is none, (version.latest.retired else at) <= at

  claim meter.of_stay(version.latest, version.size, table, period)
    == rules.bytes_of(meter, as_held(version), table) * overlap(at, none, period)
}

// To end a stay takes away the time after that, and may add an early removal.
proof fn ended_stay(
  meter: Meter,
  version: Version,
  ended: Stay,
  at: Moment,
  table: PriceTable,
  period: Period,
) {
  require version.latest.until is none, (version.latest.retired else at) <= at
  require ended.class == version.latest.class, ended.from == version.latest.from, ended.until == at
  claim meter.of_stay(ended, version.size, table, period)
    == meter.of_stay(version.latest, version.size, table, period)
      - rules.bytes_of(meter, as_held(version), table) * overlap(at, none, period)
      + if period.from <= at < period.until {
        rules.unserved(meter, as_held(version), at, table)
      } else {
        0
      }

  rest = overlap(at, none, period)
  prove overlap(ended.from, at, period) == overlap(ended.from, none, period) - rest
  prove ended.time_as_old(period)
    == version.latest.time_as_old(period) - if version.latest.retired is none { 0 } else { rest }
}

proof fn retired_stay(
  meter: Meter,
  was: Version,
  now: Version,
  at: Moment,
  table: PriceTable,
  period: Period,
) {
  require now.size == was.size, now.latest == was.latest, was.latest.until is none
  require was.latest.from <= at, was.latest.retired is none, now.latest.retired == at

  spec more =
    rules.bytes_of(meter, as_held(now), table) - rules.bytes_of(meter, as_held(was), table)
  claim meter.of_stay(now.latest, now.size, table, period)
    == meter.of_stay(was.latest, was.size, table, period) + more * overlap(at, none, period)
}

proof fn changed_versions(
  meter: Meter,
  event: Event,
  was: Timeline,
  now: Timeline,
  table: PriceTable,
  period: Period,
) {
  require was.is_settled(event.at()), has_stays_of(event, was, now)
  require now.held() == rules.after(event, was.held(), was.hidden, was.keeps_versions, table)

  spec more =
    rules.bytes_billed(meter, now.held(), table) - rules.bytes_billed(meter, was.held(), table)
  spec fee = rules.removal_fee(meter, event, was.held(), was.keeps_versions, table)
  claim meter.of_versions(now.versions, table, period)
    == meter.of_versions(was.versions, table, period)
      + more * overlap(event.at(), none, period)
      + if period.from <= event.at() < period.until { fee } else { 0 }

  count = was.versions.size
  index = rules.position(event, was.held())
  if event is :put(_) {
    new_version(meter, now.versions[count], event.at(), table, period)
    prove now.versions == now.versions[..count] + [now.versions[count]]
  }

  if rules.subject(event, was.held()) is not none {
    changed_version(meter, was.versions[index], now.versions[index], event.at(), table, period)
    prove now.versions[..count] == was.versions.with_item_at(index, now.versions[index])
    prove as_held(now.versions[index])
      == rules.changed_by(event, as_held(was.versions[index]), was.keeps_versions, table)
    prove meter.of_versions(now.versions[..count], table, period)
      == meter.of_versions(was.versions, table, period)
        + meter.of_version(now.versions[index], table, period)
        - meter.of_version(was.versions[index], table, period)
    prove more
      == rules.bytes_of(meter, as_held(now.versions[index]), table)
        - rules.bytes_of(meter, as_held(was.versions[index]), table)
        + if event is :put(_) {
          rules.bytes_of(meter, as_held(now.versions[count]), table)
        } else {
          0
        }
  } else {
    prove now.versions[..count] == was.versions
  }
}

spec fn is_billed_as(timeline: Timeline, events: [Event], table: PriceTable) -> Bool {
  every period: Period {
    every meter: Meter {
      meter.of_timeline(timeline, table, period)
        == rules.due_until(meter, events, none, timeline.keeps_versions, table, period)
    }
  }
}

proof fn one_more_event(was: Timeline, now: Timeline, events: [Event], table: PriceTable) {
  require events.size > 0, now.keeps_versions == was.keeps_versions

  spec event = events[events.size - 1]
  spec earlier = events[..events.size - 1]

  require was.is_settled(event.at()), is_billed_as(was, earlier, table)
  require was.held() == rules.held(earlier, was.keeps_versions, table)
  require now.held() == rules.after(event, was.held(), was.hidden, was.keeps_versions, table)
  require has_stays_of(event, was, now), has_requests_of(event, was, now, table)

  claim is_billed_as(now, events, table)

  prove every period: Period {
    every meter: Meter {
      meter.of_timeline(now, table, period)
        == rules.due_until(meter, events, none, now.keeps_versions, table, period)
    }
  } by {
    changed_versions(meter, event, was, now, table, period)
    rules.cut_short(meter, earlier, event.at(), was.keeps_versions, table, period)
  }
}
