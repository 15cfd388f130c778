// What must never happen to a customer. A bill is proved to follow `rules.due`, and these lemmas
// check those rules in turn, against statements that were written from the customer's side.
part proofs/harms

import ./history { Delete, Event, VersionNumber }
import ./meters { Meter }
import ./prices { ClassId, PriceTable }
import ./rules { Held }
import ./storage
import ./versions { Period, overlap }

// The time from a version's upload to its deletion, whatever classes it was in.
spec data Life { size: Int, from: Moment, until: Moment? }

// Each put begins a life, which lasts until the first event that ends it.
spec fn lives(events: [Event], keeps: Bool) -> [Life] {
  event = events.last() else return []
  before = lives(events[..events.size - 1], keeps)
  now = range_list(0, before.size).map(i => {
    is_ended = before[i].until is none and ends(event, i + 1, keeps)
    if is_ended { Life { ..before[i], until: event.at() } } else { before[i] }
  })

  if event is :put(put) { now + [Life { size: put.bytes, from: put.at, until: none }] } else { now }
}

spec fn ends(event: Event, number: Int, keeps: Bool) -> Bool {
  match event {
    :put(_) => not keeps
    :delete(delete) => if delete.version is some(given) { given == number } else { not keeps }
    :move(_) | :read(_) => false
  }
}

// Over all the classes, I'm billed once for each of my bytes, for each microsecond from its upload
// to its deletion, and for no other. That goes for an old version too.
pub proof fn each_byte_is_billed_once(
  events: [Event],
  keeps: Bool,
  table: PriceTable,
  period: Period,
) {
  require rules.is_possible(events, keeps, table)
  claim range_list(0, table.classes.size).sum(id => stored(id, events, none, keeps, table, period))
    == lives(events, keeps).sum(life => life.size * overlap(life.from, life.until, period))

  billed_once_until(events, none, keeps, table, period)
}

spec fn stored(
  id: Int,
  events: [Event],
  until: Moment?,
  keeps: Bool,
  table: PriceTable,
  period: Period,
) -> Int {
  if not 0 <= id < table.classes.size { return 0 }
  rules.due_until(:class(id, :storage), events, until, keeps, table, period)
    + rules.due_until(:class(id, :old_versions), events, until, keeps, table, period)
}

// Two periods in a row bill me for just what they would as one, so nothing is billed in both.
pub proof fn nothing_is_billed_twice(
  meter: Meter,
  events: [Event],
  until: Moment?,
  keeps: Bool,
  table: PriceTable,
  a: Period,
  b: Period,
) {
  require a.until == b.from
  claim rules.due_until(meter, events, until, keeps, table, a)
      + rules.due_until(meter, events, until, keeps, table, b)
    == rules.due_until(meter, events, until, keeps, table, Period { from: a.from, until: b.until })

  if events.last() is some(last) {
    nothing_is_billed_twice(meter, events[..events.size - 1], last.at(), keeps, table, a, b)
    prove overlap(last.at(), until, a) + overlap(last.at(), until, b)
      == overlap(last.at(), until, Period { from: a.from, until: b.until })
  }
}

// What I do after a period doesn't change my bill for it.
pub proof fn the_past_is_fixed(
  meter: Meter,
  events: [Event],
  later: Event,
  keeps: Bool,
  table: PriceTable,
  period: Period,
) {
  require period.until <= later.at()
  claim rules.due_until(meter, events + [later], none, keeps, table, period)
    == rules.due_until(meter, events, none, keeps, table, period)

  rules.cut_short(meter, events, later.at(), keeps, table, period)
}

// With its early removal charge, deleting a version never costs me more than deleting it later.
pub proof fn leaving_early_costs_no_more(
  id: ClassId,
  events: [Event],
  early: Delete,
  late: Delete,
  keeps: Bool,
  table: PriceTable,
  period: Period,
) {
  require early.version == late.version, period.from <= early.at <= late.at < period.until
  claim at_storage_price(id, events + [:delete(early)], keeps, table, period)
    <= at_storage_price(id, events + [:delete(late)], keeps, table, period)

  with_delete(early, id, events, keeps, table, period)
  with_delete(late, id, events, keeps, table, period)
  before = rules.held(events, keeps, table)
  prove saved_by(early, id, before, keeps, table, period)
    >= saved_by(late, id, before, keeps, table, period)
}

spec fn at_storage_price(
  id: ClassId,
  events: [Event],
  keeps: Bool,
  table: PriceTable,
  period: Period,
) -> Int {
  rules.due_until(:class(id, :storage), events, none, keeps, table, period)
    + rules.due_until(:class(id, :old_versions), events, none, keeps, table, period)
    + rules.due_until(:class(id, :padding), events, none, keeps, table, period)
    + rules.due_until(:class(id, :early_removal), events, none, keeps, table, period)
}
