// What must never happen to a customer. A bill is proved to follow `billing.due`, and these lemmas
// check that in turn, against statements that were written from the customer's side.
part proofs/harms

import ../history { Delete, Event, Object }
import ../prices { ClassId, PriceTable }
import ../storage
import ../usage { Charge }
import ../versions { Period, overlap }
import ./billing { Held }
import ./comparison
import ./invoice
import ./meters { Meter }

// The time from a version's upload to its deletion, whatever classes it was in.
internal spec data Life { size: Int, from: Moment, until: Moment? }

// Each put begins a life, which lasts until the first event that ends it.
internal spec fn lives(events: [Event], keeps: Bool) -> [Life] {
  event = events.last() else return []
  before = lives(events[..events.size - 1], keeps)
  now = range_list(0, before.size).map(i => {
    is_ended = before[i].until is none and ends(event, i + 1, keeps)
    if is_ended { Life { ..before[i], until: event.at() } } else { before[i] }
  })

  if event is :put(put) { now + [Life { size: put.bytes, from: put.at, until: none }] } else { now }
}

spec fn ends(event: Event, number: Int, keeps: Bool) -> Bool {
  match event {
    :put(_) => not keeps
    :delete(delete) => if delete.version is some(given) { given == number } else { not keeps }
    :move(_) | :read(_) => false
  }
}

// Over all the classes, I'm billed once for each of my bytes, for each microsecond from its upload
// to its deletion, and for no other. That goes for an old version too.
pub proof fn each_byte_is_billed_once(
  events: [Event],
  keeps: Bool,
  table: PriceTable,
  period: Period,
) {
  require billing.is_possible(events, keeps, table)
  claim range_list(0, table.classes.size).sum(id => stored(id, events, none, keeps, table, period))
    == lives(events, keeps).sum(life => life.size * overlap(life.from, life.until, period))

  billed_once_until(events, none, keeps, table, period)
}

spec fn stored(
  id: Int,
  events: [Event],
  until: Moment?,
  keeps: Bool,
  table: PriceTable,
  period: Period,
) -> Int {
  if not 0 <= id < table.classes.size { return 0 }
  billing.due_until(:class(id, :storage), events, until, keeps, table, period)
    + billing.due_until(:class(id, :old_versions), events, until, keeps, table, period)
}

// At most one of my versions is current. It's the newest that's stored, and I haven't deleted the
// object since its upload.
pub proof fn only_the_newest_is_current(events: [Event], keeps: Bool, table: PriceTable) {
  spec held = billing.held(events, keeps, table)
  claim held.size == events.count(event => event is :put(_))
  claim billing.hidden_by(events) <= held.size
  claim has_only_newest_current(held, billing.hidden_by(events))

  if events.last() is some(last) {
    earlier = events[..events.size - 1]
    only_the_newest_is_current(earlier, keeps, table)
  }
}

spec fn has_only_newest_current(versions: [Held], hidden: Int) -> Bool {
  every i, version in versions {
    if version.status is :current {
      i >= hidden and every newer in i + 1..versions.size { versions[newer].status is :deleted }
    }
  }
}

// Two periods in a row bill me for just what they would as one, so nothing is billed in both.
pub proof fn nothing_is_billed_twice(
  meter: Meter,
  events: [Event],
  until: Moment?,
  keeps: Bool,
  table: PriceTable,
  a: Period,
  b: Period,
) {
  require a.until == b.from
  claim billing.due_until(meter, events, until, keeps, table, a)
      + billing.due_until(meter, events, until, keeps, table, b)
    == billing.due_until(meter, events, until, keeps, table, Period {
      from: a.from,
      until: b.until,
    })

  if events.last() is some(last) {
    nothing_is_billed_twice(meter, events[..events.size - 1], last.at(), keeps, table, a, b)
    prove overlap(last.at(), until, a) + overlap(last.at(), until, b)
      == overlap(last.at(), until, Period { from: a.from, until: b.until })
  }
}

// My costs to date are the sums of what the two histories cost in each month, from any that starts
// by my first event up to the billed one.
pub proof fn costs_to_date_add_up(object: Object, class: Int, months: [Period], table: PriceTable) {
  require billing.is_possible(object.events, object.keeps_versions, table), object.events.size > 0
  require are_in_a_row(months), months[0].from <= object.events[0].at()

  spec to_date = comparison.to_date(object, months[months.size - 1])
  claim invoice.cost(object, none, table, to_date)
    == months.sum(month => invoice.cost(object, none, table, month))
  claim comparison.cost_in(object, class, table, to_date)
    == months.sum(month => comparison.cost_in(object, class, table, month))

  cost_by_months(object, object.events[0].at(), months, table)
  cost_by_months(comparison.raised(object, class, table), object.events[0].at(), months, table)
}

spec fn are_in_a_row(months: [Period]) -> Bool {
  months.size > 0 and every i in 1..months.size { months[i - 1].until == months[i].from }
}

// What I do after a period doesn't change my bill for it.
pub proof fn the_past_is_fixed(
  meter: Meter,
  events: [Event],
  later: Event,
  keeps: Bool,
  table: PriceTable,
  period: Period,
) {
  require period.until <= later.at()
  claim billing.due_until(meter, events + [later], none, keeps, table, period)
    == billing.due_until(meter, events, none, keeps, table, period)
}

// With its early removal charge, deleting a version never costs me more than deleting it later.
pub proof fn leaving_early_costs_no_more(
  id: ClassId,
  events: [Event],
  early: Delete,
  late: Delete,
  keeps: Bool,
  table: PriceTable,
  period: Period,
) {
  require early.version == late.version, period.from <= early.at <= late.at < period.until
  claim at_storage_price(id, events + [:delete(early)], keeps, table, period)
    <= at_storage_price(id, events + [:delete(late)], keeps, table, period)

  with_delete(early, id, events, keeps, table, period)
  with_delete(late, id, events, keeps, table, period)
  before = billing.held(events, keeps, table)
  prove saved_by(early, id, before, keeps, table, period)
    >= saved_by(late, id, before, keeps, table, period)
}

spec fn at_storage_price(
  id: ClassId,
  events: [Event],
  keeps: Bool,
  table: PriceTable,
  period: Period,
) -> Int {
  billing.due_until(:class(id, :storage), events, none, keeps, table, period)
    + billing.due_until(:class(id, :old_versions), events, none, keeps, table, period)
    + billing.due_until(:class(id, :padding), events, none, keeps, table, period)
    + billing.due_until(:class(id, :early_removal), events, none, keeps, table, period)
}
