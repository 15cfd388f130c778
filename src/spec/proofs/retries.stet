// Shows that a repeated delete adds just itself to the written-out history.
part of lifecycle_harms

// What has been written out by the time that the retry comes.
spec fn written_by(retry: Event, earlier: [Event], scope: Scope) -> [Event] {
  run(through(earlier, scope), retry.at(), scope).events
}

proof fn retry_after_run(progress: Progress, limit: Moment?, retry: Event, scope: Scope) {
  require not billing.is_plain_delete(retry),
    harms.is_retry(retry, progress.events, scope.keeps_versions)
  claim harms.is_retry(retry, run(progress, limit, scope).events, scope.keeps_versions)
  decreases room(progress, scope)

  first_step(progress, limit, scope)
  action = next(progress, limit, scope) else return
  retry_after_run(acted(progress, action, scope), limit, retry, scope)
}

proof fn retry_through(supplied: [Event], limit: Moment?, retry: Event, scope: Scope) {
  require expansion.is_possible(supplied, scope)
  require any first in supplied { harms.is_repeat(retry, first) }

  spec written = run(through(supplied, scope), limit, scope)
  claim harms.is_retry(retry, written.events, scope.keeps_versions)

  last = supplied[supplied.size - 1]
  earlier = supplied[..supplied.size - 1]
  if not harms.is_repeat(retry, last) { retry_through(earlier, last.at(), retry, scope) }
  before = written_by(last, earlier, scope)
  harms.a_repeat_is_a_retry(before, last, retry, scope.keeps_versions, scope.table)
  retry_after_run(through(supplied, scope), limit, retry, scope)
}

// The rules do the same if they stop on the way, and then go on.
proof fn run_can_pause(progress: Progress, pause: Moment, limit: Moment?, scope: Scope) {
  require progress.now <= pause <= (limit else pause)

  spec resumed = run(run(progress, pause, scope), limit, scope)
  spec straight = run(progress, limit, scope)
  claim resumed.events == straight.events and resumed.deeds == straight.deeds

  decreases room(progress, scope)

  first_step(progress, pause, scope)
  first_step(progress, limit, scope)
  if next(progress, pause, scope) is some(action) {
    run_can_pause(acted(progress, action, scope), pause, limit, scope)
  } else {
    same_first_until(tracked(progress.events, scope), progress.now, pause, scope)
    first_step(run(progress, pause, scope), limit, scope)
  }
}

proof fn same_first_until(versions: [Tracked], now: Moment, later: Moment, scope: Scope) {
  require now <= later, schedule.next(versions, now, later, scope) is none
  claim schedule.first_planned(versions, later, scope)
    == schedule.first_planned(versions, now, scope)

  prove every index: Size {
    every position: Size {
      schedule.planned(index, position, versions, later, scope)
        == schedule.planned(index, position, versions, now, scope)
    }
  }
}

proof fn same_versions(before: [Event], retry: Event, after: [Event], scope: Scope) {
  require harms.is_retry(retry, before, scope.keeps_versions)
  claim tracked(before + [retry] + after, scope) == tracked(before + after, scope)

  harms.a_retry_changes_nothing(before, retry, after, scope.keeps_versions, scope.table)
  if after.size > 0 { same_versions(before, retry, after[..after.size - 1], scope) }
}

// Whether they differ only in that `twice` has the retry, just after the events `before`.
spec fn is_retried(twice: Progress, once: Progress, before: [Event], retry: Event) -> Bool {
  before.size <= once.events.size
    and once.events == before + once.events[before.size..]
    and twice.events == before + [retry] + once.events[before.size..]
    and twice.deeds == once.deeds
}

proof fn retried_run(
  twice: Progress,
  once: Progress,
  before: [Event],
  retry: Event,
  limit: Moment?,
  scope: Scope,
) {
  require harms.is_retry(retry, before, scope.keeps_versions)
  require is_retried(twice, once, before, retry), twice.now == once.now
  claim is_retried(run(twice, limit, scope), run(once, limit, scope), before, retry)
  decreases room(once, scope)

  same_versions(before, retry, once.events[before.size..], scope)
  first_step(once, limit, scope)
  action = next(once, limit, scope) else return
  retried_run(acted(twice, action, scope), acted(once, action, scope), before, retry, limit, scope)
}

proof fn retried_through(
  earlier: [Event],
  retry: Event,
  later: [Event],
  limit: Moment?,
  scope: Scope,
) {
  spec before = written_by(retry, earlier, scope)
  spec once = through(earlier + later, scope)
  spec twice = through(earlier + [retry] + later, scope)

  require harms.is_retry(retry, before, scope.keeps_versions)
  require through(earlier, scope).now <= retry.at()
  require retry.at() <= (later.first()?.at() else limit else retry.at())

  claim is_retried(run(twice, limit, scope), run(once, limit, scope), before, retry)

  if later.last() is some(last) {
    retried_through(earlier, retry, later[..later.size - 1], last.at(), scope)
    retried_run(twice, once, before, retry, limit, scope)
  } else {
    run_can_pause(once, retry.at(), limit, scope)
    retried_run(twice, run(once, retry.at(), scope), before, retry, limit, scope)
  }
}

proof fn retried_is_possible(earlier: [Event], retry: Event, later: [Event], scope: Scope) {
  spec before = written_by(retry, earlier, scope)

  require harms.is_retry(retry, before, scope.keeps_versions)
  require expansion.is_possible(earlier + later, scope),
    earlier.size > 0,
    not billing.is_plain_delete(retry)
  require earlier[earlier.size - 1].at() <= retry.at() <= (later.first() else retry).at()

  claim expansion.is_possible(earlier + [retry] + later, scope)

  if later.last() is some(last) {
    rest = later[..later.size - 1]
    possible_with(earlier + rest, last, scope)
    possible_with(earlier + [retry] + rest, last, scope)
    retried_is_possible(earlier, retry, rest, scope)
    retried_through(earlier, retry, rest, last.at(), scope)
    after = written_by(last, earlier + rest, scope)[before.size..]
    harms.a_retry_changes_nothing(before, retry, after, scope.keeps_versions, scope.table)
  } else {
    harms.a_retry_can_happen(before, retry, scope.keeps_versions, scope.table)
  }
}

proof fn possible_with(supplied: [Event], event: Event, scope: Scope) {
  claim expansion.is_possible(supplied + [event], scope)
    == (expansion.is_possible(supplied, scope)
      and (supplied.last() else event).at() <= event.at()
      and expansion.can_follow(event, run(through(supplied, scope), event.at(), scope), scope))
}
