// The steps behind the lemmas in retries.stet. The first ones show that a retry changes nothing in
// a written-out history, and the rest that it adds just itself to one.
part of retries

// Once a delete by number has been accepted, any other with that number is a retry.
proof fn a_repeat_is_a_retry(
  events: [Event],
  added: Event,
  retry: Event,
  keeps: Bool,
  table: PriceTable,
) {
  require retry is :delete(delete) and delete.version is not none
  require is_retry(retry, events, keeps)
    or (is_repeat(retry, added)
      and billing.can_happen(added, billing.held(events, keeps, table), table))
  claim is_retry(retry, events + [added], keeps)

  harms.held_is_alive(events, keeps, table)
}

proof fn all_are_hidden(earlier: [Event], retry: Event, keeps: Bool) {
  require is_retry(retry, earlier, keeps), billing.is_plain_delete(retry)
  claim billing.hidden_by(earlier) == earlier.count(event => event is :put(_))

  if not billing.is_plain_delete(earlier[earlier.size - 1]) {
    all_are_hidden(earlier[..earlier.size - 1], retry, keeps)
  }
}

proof fn a_retry_can_happen(earlier: [Event], retry: Event, keeps: Bool, table: PriceTable) {
  require is_retry(retry, earlier, keeps), not billing.is_plain_delete(retry)
  claim billing.can_happen(retry, billing.held(earlier, keeps, table), table)

  harms.held_is_alive(earlier, keeps, table)
}

proof fn nothing_to_retry(earlier: [Event], retry: Event, keeps: Bool, table: PriceTable) {
  require is_retry(retry, earlier, keeps)
  claim billing.subject(retry, billing.held(earlier, keeps, table)) is none

  if billing.is_plain_delete(retry) {
    harms.only_the_newest_is_current(earlier, keeps, table)
  } else {
    harms.held_is_alive(earlier, keeps, table)
  }
}

// With the retry or without it, the rules go on from the same state.
proof fn a_retry_changes_nothing(
  earlier: [Event],
  retry: Event,
  later: [Event],
  keeps: Bool,
  table: PriceTable,
) {
  require is_retry(retry, earlier, keeps)
  claim is_same_state(earlier + [retry] + later, earlier + later, keeps, table)

  if later.last() is some(last) {
    rest = later[..later.size - 1]
    a_retry_changes_nothing(earlier, retry, rest, keeps, table)
    same_state_with(earlier + [retry] + rest, earlier + rest, last, keeps, table)
  } else {
    if billing.is_plain_delete(retry) { all_are_hidden(earlier, retry, keeps) }
    nothing_to_retry(earlier, retry, keeps, table)
  }
}

spec fn is_same_state(a: [Event], b: [Event], keeps: Bool, table: PriceTable) -> Bool {
  billing.held(a, keeps, table) == billing.held(b, keeps, table)
    and billing.hidden_by(a) == billing.hidden_by(b)
    and a.count(event => event is :put(_)) == b.count(event => event is :put(_))
}

proof fn same_state_with(a: [Event], b: [Event], added: Event, keeps: Bool, table: PriceTable) {
  require is_same_state(a, b, keeps, table)
  claim is_same_state(a + [added], b + [added], keeps, table)
}

proof fn due_with(
  meter: Meter,
  events: [Event],
  added: Event,
  until: Moment?,
  keeps: Bool,
  table: PriceTable,
  period: Period,
) {
  spec once = billing.fees(meter, added, billing.held(events, keeps, table), keeps, table)
  spec bytes = billing.bytes_billed(meter, billing.held(events + [added], keeps, table), table)
  claim billing.due_until(meter, events + [added], until, keeps, table, period)
    == billing.due_until(meter, events, added.at(), keeps, table, period)
      + (if period.has(added.at()) { once } else { 0 })
      + bytes * overlap(added.at(), until, period)
}

// An event that's about no version adds nothing.
proof fn idle_event(
  meter: Meter,
  events: [Event],
  idle: Event,
  until: Moment?,
  keeps: Bool,
  table: PriceTable,
  period: Period,
) {
  require idle is not :put(_), billing.subject(idle, billing.held(events, keeps, table)) is none
  claim billing.due_until(meter, events + [idle], until, keeps, table, period)
    == billing.due_until(meter, events, until, keeps, table, period)

  due_with(meter, events, idle, until, keeps, table, period)
}

// What has been written out by the time that the retry comes.
spec fn written_by(retry: Event, earlier: [Event], scope: Scope) -> [Event] {
  run(through(earlier, scope), retry.at(), scope).events
}

proof fn retry_after_run(progress: Progress, limit: Moment?, retry: Event, scope: Scope) {
  require not billing.is_plain_delete(retry), is_retry(retry, progress.events, scope.keeps_versions)
  claim is_retry(retry, run(progress, limit, scope).events, scope.keeps_versions)
  decreases room(progress, scope)

  first_step(progress, limit, scope)
  action = next(progress, limit, scope) else return
  retry_after_run(acted(progress, action, scope), limit, retry, scope)
}

proof fn retry_through(supplied: [Event], limit: Moment?, retry: Event, scope: Scope) {
  require expansion.is_possible(supplied, scope)
  require any first in supplied { is_repeat(retry, first) }

  spec written = run(through(supplied, scope), limit, scope)
  claim is_retry(retry, written.events, scope.keeps_versions)

  last = supplied[supplied.size - 1]
  earlier = supplied[..supplied.size - 1]
  if not is_repeat(retry, last) { retry_through(earlier, last.at(), retry, scope) }
  before = written_by(last, earlier, scope)
  a_repeat_is_a_retry(before, last, retry, scope.keeps_versions, scope.table)
  retry_after_run(through(supplied, scope), limit, retry, scope)
}

// The rules do the same if they stop on the way, and then go on.
proof fn run_can_pause(progress: Progress, pause: Moment, limit: Moment?, scope: Scope) {
  require progress.now <= pause <= (limit else pause)

  spec resumed = run(run(progress, pause, scope), limit, scope)
  spec straight = run(progress, limit, scope)
  claim resumed.events == straight.events and resumed.deeds == straight.deeds

  decreases room(progress, scope)

  first_step(progress, pause, scope)
  first_step(progress, limit, scope)
  if next(progress, pause, scope) is some(action) {
    run_can_pause(acted(progress, action, scope), pause, limit, scope)
  } else {
    same_first_until(tracked(progress.events, scope), progress.now, pause, scope)
    first_step(run(progress, pause, scope), limit, scope)
  }
}

proof fn same_first_until(versions: [Tracked], now: Moment, later: Moment, scope: Scope) {
  require now <= later, schedule.next(versions, now, later, scope) is none
  claim schedule.first_planned(versions, later, scope)
    == schedule.first_planned(versions, now, scope)

  prove every index: Size {
    every position: Size {
      schedule.planned(index, position, versions, later, scope)
        == schedule.planned(index, position, versions, now, scope)
    }
  }
}

proof fn same_versions(before: [Event], retry: Event, after: [Event], scope: Scope) {
  require is_retry(retry, before, scope.keeps_versions)
  claim tracked(before + [retry] + after, scope) == tracked(before + after, scope)

  a_retry_changes_nothing(before, retry, after, scope.keeps_versions, scope.table)
  if after.size > 0 { same_versions(before, retry, after[..after.size - 1], scope) }
}

// Whether they differ only in that `twice` has the retry, just after the events `before`.
spec fn is_retried(twice: Progress, once: Progress, before: [Event], retry: Event) -> Bool {
  before.size <= once.events.size
    and once.events == before + once.events[before.size..]
    and twice.events == before + [retry] + once.events[before.size..]
    and twice.deeds == once.deeds
}

proof fn retried_run(
  twice: Progress,
  once: Progress,
  before: [Event],
  retry: Event,
  limit: Moment?,
  scope: Scope,
) {
  require is_retry(retry, before, scope.keeps_versions)
  require is_retried(twice, once, before, retry), twice.now == once.now
  claim is_retried(run(twice, limit, scope), run(once, limit, scope), before, retry)
  decreases room(once, scope)

  same_versions(before, retry, once.events[before.size..], scope)
  first_step(once, limit, scope)
  action = next(once, limit, scope) else return
  retried_run(acted(twice, action, scope), acted(once, action, scope), before, retry, limit, scope)
}

proof fn retried_through(
  earlier: [Event],
  retry: Event,
  later: [Event],
  limit: Moment?,
  scope: Scope,
) {
  spec before = written_by(retry, earlier, scope)
  spec once = through(earlier + later, scope)
  spec twice = through(earlier + [retry] + later, scope)

  require is_retry(retry, before, scope.keeps_versions)
  require through(earlier, scope).now <= retry.at()
  require retry.at() <= (later.first()?.at() else limit else retry.at())

  claim is_retried(run(twice, limit, scope), run(once, limit, scope), before, retry)

  if later.last() is some(last) {
    retried_through(earlier, retry, later[..later.size - 1], last.at(), scope)
    retried_run(twice, once, before, retry, limit, scope)
  } else {
    run_can_pause(once, retry.at(), limit, scope)
    retried_run(twice, run(once, retry.at(), scope), before, retry, limit, scope)
  }
}

proof fn retried_is_possible(earlier: [Event], retry: Event, later: [Event], scope: Scope) {
  spec before = written_by(retry, earlier, scope)

  require is_retry(retry, before, scope.keeps_versions)
  require expansion.is_possible(earlier + later, scope),
    earlier.size > 0,
    not billing.is_plain_delete(retry)
  require earlier[earlier.size - 1].at() <= retry.at() <= (later.first() else retry).at()

  claim expansion.is_possible(earlier + [retry] + later, scope)

  if later.last() is some(last) {
    rest = later[..later.size - 1]
    possible_with(earlier + rest, last, scope)
    possible_with(earlier + [retry] + rest, last, scope)
    retried_is_possible(earlier, retry, rest, scope)
    retried_through(earlier, retry, rest, last.at(), scope)
    after = written_by(last, earlier + rest, scope)[before.size..]
    a_retry_changes_nothing(before, retry, after, scope.keeps_versions, scope.table)
  } else {
    a_retry_can_happen(before, retry, scope.keeps_versions, scope.table)
  }
}

proof fn possible_with(supplied: [Event], event: Event, scope: Scope) {
  claim expansion.is_possible(supplied + [event], scope)
    == (expansion.is_possible(supplied, scope)
      and (supplied.last() else event).at() <= event.at()
      and expansion.can_follow(event, run(through(supplied, scope), event.at(), scope), scope))
}
