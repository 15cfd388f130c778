// The steps behind the lemmas in harms.stet.
part of harms

// The rules hold just the versions that are alive.
internal proof fn held_is_alive(events: [Event], keeps: Bool, table: PriceTable) {
  spec held = billing.held(events, keeps, table)
  spec all = lives(events, keeps)
  claim held.size == all.size
  claim every i, version in held {
    version.size == all[i].size
      and (version.status is :deleted) == (all[i].until is not none)
      and version.class < table.classes.size
      and (keeps
        or version.status is :deleted
        or (version.status is :current and i == held.size - 1))
  }

  if events.size > 0 { held_is_alive(events[..events.size - 1], keeps, table) }
}

proof fn possible_before(events: [Event], keeps: Bool, table: PriceTable) {
  require events.size > 0, billing.is_possible(events, keeps, table)

  spec earlier = events[..events.size - 1]
  claim billing.is_possible(earlier, keeps, table)
  claim billing.can_happen(events[events.size - 1], billing.held(earlier, keeps, table), table)
}

spec fn live_bytes(versions: [Held]) -> Int {
  versions.sum(version => if version.status is :deleted { 0 } else { version.size })
}

spec fn bytes_in(id: Int, versions: [Held], table: PriceTable) -> Int {
  if not 0 <= id < table.classes.size { return 0 }
  billing.bytes_billed(:class(id, :storage), versions, table)
    + billing.bytes_billed(:class(id, :old_versions), versions, table)
}

proof fn each_in_one_class(versions: [Held], table: PriceTable) {
  require every version in versions { version.class < table.classes.size }

  spec ids = range_list(0, table.classes.size)
  claim ids.sum(id => bytes_in(id, versions, table)) == live_bytes(versions)

  if versions.last() is some(last) {
    earlier = versions[..versions.size - 1]
    each_in_one_class(earlier, table)
    prove every id in ids {
      bytes_in(id, versions, table)
        == bytes_in(id, earlier, table) + if id == last.class { live_bytes([last]) } else { 0 }
    }

    sum_differs_at(
      ids,
      last.class,
      id => bytes_in(id, versions, table),
      id => bytes_in(id, earlier, table),
    )
  }
}

spec fn byte_time(all: [Life], until: Moment?, period: Period) -> Int {
  all.sum(life => life.size * overlap(life.from, life.until else until, period))
}

spec fn alive(all: [Life]) -> Int {
  all.sum(life => if life.until is none { life.size } else { 0 })
}

proof fn lives_go_on(all: [Life], at: Moment, until: Moment?, period: Period) {
  claim byte_time(all, until, period)
    == byte_time(all, at, period) + alive(all) * overlap(at, until, period)

  if all.size > 0 { lives_go_on(all[..all.size - 1], at, until, period) }
}

// An event changes nothing that came before it.
proof fn same_up_to_last(events: [Event], keeps: Bool, period: Period) {
  require events.size > 0

  spec at = events[events.size - 1].at()
  spec before = lives(events[..events.size - 1], keeps)
  claim byte_time(lives(events, keeps), at, period) == byte_time(before, at, period)

  now = lives(events, keeps)
  prove every i, life in before {
    now[i].size == life.size
      and now[i].from == life.from
      and (now[i].until else at) == (life.until else at)
  }

  prove byte_time(now[..before.size], at, period) == byte_time(before, at, period)
}

proof fn billed_once_until(
  events: [Event],
  until: Moment?,
  keeps: Bool,
  table: PriceTable,
  period: Period,
) {
  require billing.is_possible(events, keeps, table)

  spec ids = range_list(0, table.classes.size)
  claim ids.sum(id => stored(id, events, until, keeps, table, period))
    == byte_time(lives(events, keeps), until, period)

  if events.last() is some(last) {
    earlier = events[..events.size - 1]
    held = billing.held(events, keeps, table)
    time = overlap(last.at(), until, period)
    possible_before(events, keeps, table)
    billed_once_until(earlier, last.at(), keeps, table, period)
    held_is_alive(events, keeps, table)
    each_in_one_class(held, table)
    same_up_to_last(events, keeps, period)
    lives_go_on(lives(events, keeps), last.at(), until, period)
    prove live_bytes(held) == alive(lives(events, keeps))
    prove every id in ids {
      stored(id, events, until, keeps, table, period)
        == stored(id, earlier, last.at(), keeps, table, period) + bytes_in(id, held, table) * time
    }

    sum_scaled(ids, time, id => bytes_in(id, held, table), id => bytes_in(id, held, table) * time)
    prove ids.sum(id => stored(id, events, until, keeps, table, period))
      == ids.sum(id => stored(id, earlier, last.at(), keeps, table, period))
        + ids.sum(id => bytes_in(id, held, table) * time)
  }
}

// A delete saves the rest of the period, apart from what's left of the minimum stay.
spec fn saved_by(
  delete: Delete,
  id: ClassId,
  before: [Held],
  keeps: Bool,
  table: PriceTable,
  period: Period,
) -> Int {
  was = billing.subject(:delete(delete), before) else return 0
  terms = table.classes.get(was.class) else return 0
  if id != was.class or (keeps and delete.version is none) { return 0 }
  paid_until = max(was.since.micros() + storage.minimum_micros(terms), delete.at.micros())
  max(was.size, terms.minimum_bytes) * (period.until.micros() - paid_until)
}

proof fn with_delete(
  delete: Delete,
  id: ClassId,
  events: [Event],
  keeps: Bool,
  table: PriceTable,
  period: Period,
) {
  require period.from <= delete.at < period.until

  spec before = billing.held(events, keeps, table)
  claim at_storage_price(id, events + [:delete(delete)], keeps, table, period)
    == at_storage_price(id, events, keeps, table, period)
      - saved_by(delete, id, before, keeps, table, period)

  delete_on(:class(id, :storage), delete, events, keeps, table, period)
  delete_on(:class(id, :old_versions), delete, events, keeps, table, period)
  delete_on(:class(id, :padding), delete, events, keeps, table, period)
  delete_on(:class(id, :early_removal), delete, events, keeps, table, period)
  all_added(delete, id, before, keeps, table, period)
  rollback_is_free(delete, id, events, keeps, table, period)
}

// What a version that comes back after a delete adds to a meter.
spec fn added_back(
  meter: Meter,
  delete: Delete,
  events: [Event],
  keeps: Bool,
  table: PriceTable,
  period: Period,
) -> Int {
  opaque
  before = billing.held(events, keeps, table)
  direct = billing.direct_effect(:delete(delete), before, keeps, table)
  after = billing.after(:delete(delete), before, billing.hidden_by(events), keeps, table)
  more = billing.bytes_billed(meter, after, table) - billing.bytes_billed(meter, direct, table)
  more * (period.until.micros() - delete.at.micros())
}

proof fn rollback_is_free(
  delete: Delete,
  id: ClassId,
  events: [Event],
  keeps: Bool,
  table: PriceTable,
  period: Period,
) {
  claim added_back(:class(id, :storage), delete, events, keeps, table, period)
    == -added_back(:class(id, :old_versions), delete, events, keeps, table, period)
  claim added_back(:class(id, :padding), delete, events, keeps, table, period) == 0
  claim added_back(:class(id, :early_removal), delete, events, keeps, table, period) == 0

  direct = billing.direct_effect(:delete(delete), billing.held(events, keeps, table), keeps, table)
  same_bytes_rolled_back(id, direct, billing.hidden_by(events), table)
}

proof fn same_bytes_rolled_back(id: ClassId, was: [Held], hidden: Int, table: PriceTable) {
  spec now = billing.rolled_back(was, hidden)
  claim billing.bytes_billed(:class(id, :storage), now, table)
      + billing.bytes_billed(:class(id, :old_versions), now, table)
    == billing.bytes_billed(:class(id, :storage), was, table)
      + billing.bytes_billed(:class(id, :old_versions), was, table)
  claim billing.bytes_billed(:class(id, :padding), now, table)
    == billing.bytes_billed(:class(id, :padding), was, table)
  claim billing.bytes_billed(:class(id, :early_removal), now, table)
    == billing.bytes_billed(:class(id, :early_removal), was, table)
}

// What a delete adds to a meter, which is less than nothing for the time that it saves.
spec fn added(
  meter: Meter,
  delete: Delete,
  before: [Held],
  keeps: Bool,
  table: PriceTable,
  period: Period,
) -> Int {
  opaque
  was = billing.subject(:delete(delete), before) else return 0
  now = billing.changed_by(:delete(delete), was, keeps, table)
  (billing.bytes_of(meter, now, table) - billing.bytes_of(meter, was, table)) * (
    period.until.micros() - delete.at.micros()
  ) + billing.fees(meter, :delete(delete), before, keeps, table)
}

proof fn delete_on(
  meter: Meter,
  delete: Delete,
  events: [Event],
  keeps: Bool,
  table: PriceTable,
  period: Period,
) {
  require period.from <= delete.at < period.until

  spec event = Event.delete(delete)
  spec before = billing.held(events, keeps, table)
  claim billing.due_until(meter, events + [event], none, keeps, table, period)
    == billing.due_until(meter, events, none, keeps, table, period)
      + added(meter, delete, before, keeps, table, period)
      + added_back(meter, delete, events, keeps, table, period)

  billing.cut_short(meter, events, delete.at, keeps, table, period)
  prove overlap(delete.at, none, period) == period.until.micros() - delete.at.micros()
  was = billing.subject(event, before) else return
  prove billing.bytes_billed(meter, billing.direct_effect(event, before, keeps, table), table)
    == billing.bytes_billed(meter, before, table)
      + billing.bytes_of(meter, billing.changed_by(event, was, keeps, table), table)
      - billing.bytes_of(meter, was, table)
}

proof fn all_added(
  delete: Delete,
  id: ClassId,
  before: [Held],
  keeps: Bool,
  table: PriceTable,
  period: Period,
) {
  spec current = added(:class(id, :storage), delete, before, keeps, table, period)
  spec retained = added(:class(id, :old_versions), delete, before, keeps, table, period)
  spec padding = added(:class(id, :padding), delete, before, keeps, table, period)
  spec removal = added(:class(id, :early_removal), delete, before, keeps, table, period)
  claim current + retained + padding + removal
    == -saved_by(delete, id, before, keeps, table, period)

  was = billing.subject(:delete(delete), before) else return
  terms = table.classes.get(was.class) else return
  if id != was.class or (keeps and delete.version is none) { return }
  time = period.until.micros() - delete.at.micros()
  rest = max(0, storage.minimum_micros(terms) - (delete.at.micros() - was.since.micros()))
  prove current + retained == -was.size * time
  prove padding == -max(0, terms.minimum_bytes - was.size) * time
  prove removal == max(was.size, terms.minimum_bytes) * rest
}

proof fn nothing_is_due_yet(
  meter: Meter,
  events: [Event],
  until: Moment?,
  keeps: Bool,
  table: PriceTable,
  period: Period,
) {
  require period.from == period.until
    or (period.until <= (until else period.until)
      and every event in events { period.until <= event.at() })
  claim billing.due_until(meter, events, until, keeps, table, period) == 0

  last = events.last() else return
  nothing_is_due_yet(meter, events[..events.size - 1], last.at(), keeps, table, period)
}

proof fn costs_nothing_yet(object: Object, table: PriceTable, period: Period) {
  require period.from == period.until or every event in object.events { period.until <= event.at() }
  claim invoice.cost(object, none, table, period) == 0

  prove every meter: Meter { billing.due(meter, object, table, period) == 0 } by {
    nothing_is_due_yet(meter, object.events, none, object.keeps_versions, table, period)
  }
}

proof fn costs_add_up(object: Object, table: PriceTable, a: Period, b: Period) {
  require a.until == b.from

  spec both = Period { from: a.from, until: b.until }
  claim invoice.cost(object, none, table, a) + invoice.cost(object, none, table, b)
    == invoice.cost(object, none, table, both)

  ids = range_list(0, table.classes.size)
  prove every id in ids {
    class_cost(id, object, table, a) + class_cost(id, object, table, b)
      == class_cost(id, object, table, both)
  } by {
    prove every charge in Charge.all {
      charge_cost(id, charge, object, table, a) + charge_cost(id, charge, object, table, b)
        == charge_cost(id, charge, object, table, both)
    } by {
      nothing_is_billed_twice(
        :class(id, charge),
        object.events,
        none,
        object.keeps_versions,
        table,
        a,
        b,
      )
    }
  }

  cost_by_class(object, table, a)
  cost_by_class(object, table, b)
  cost_by_class(object, table, both)
}

proof fn cost_by_class(object: Object, table: PriceTable, period: Period) {
  claim invoice.cost(object, none, table, period)
    == range_list(0, table.classes.size).sum(id => class_cost(id, object, table, period))
}

spec fn class_cost(id: ClassId, object: Object, table: PriceTable, period: Period) -> Int {
  Charge.all.sum(charge => charge_cost(id, charge, object, table, period))
}

spec fn charge_cost(
  id: ClassId,
  charge: Charge,
  object: Object,
  table: PriceTable,
  period: Period,
) -> Int {
  billing.due(:class(id, charge), object, table, period) * invoice.counted(id, charge, none, table)
}

spec fn since(start: Moment, until: Moment) -> Period { Period { from: min(start, until), until } }

proof fn one_more_month(object: Object, start: Moment, month: Period, table: PriceTable) {
  require every event in object.events { start <= event.at() }
  claim invoice.cost(object, none, table, since(start, month.until))
    == invoice.cost(object, none, table, since(start, month.from))
      + invoice.cost(object, none, table, month)

  if start <= month.from {
    costs_add_up(object, table, since(start, month.from), month)
  } else {
    unused = Period { from: month.from, until: min(start, month.until) }
    costs_nothing_yet(object, table, since(start, month.from))
    costs_add_up(object, table, unused, since(start, month.until))
  }
}

proof fn cost_by_months(object: Object, start: Moment, months: [Period], table: PriceTable) {
  require are_in_a_row(months), months[0].from <= start
  require every event in object.events { start <= event.at() }
  claim invoice.cost(object, none, table, since(start, months[months.size - 1].until))
    == months.sum(month => invoice.cost(object, none, table, month))

  one_more_month(object, start, months[months.size - 1], table)
  if months.size > 1 {
    cost_by_months(object, start, months[..months.size - 1], table)
  } else {
    costs_nothing_yet(object, table, since(start, months[0].from))
  }
}
