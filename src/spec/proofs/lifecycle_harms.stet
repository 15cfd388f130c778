// The steps behind the lemmas in lifecycle_harms.stet.
part of lifecycle_harms

internal spec fn next(progress: Progress, limit: Moment?, scope: Scope) -> Action? {
  schedule.next(tracked(progress.events, scope), progress.now, limit, scope)
}

internal spec fn room(progress: Progress, scope: Scope) -> Int {
  expansion.room_to_act(expansion.held(progress.events, scope), scope.table)
}

// What each induction over a run needs to know of its first step.
internal proof fn first_step(progress: Progress, limit: Moment?, scope: Scope) {
  claim if next(progress, limit, scope) is some(action) {
    after = acted(progress, action, scope)
    scope.lifecycle.get(action.rule) is some(rule)
      and after.events == progress.events + [expansion.event_for(action, rule)]
      and progress.now <= after.now
      and after.now == action.at
      and room(after, scope) < room(progress, scope)
      and run(progress, limit, scope) == run(after, limit, scope)
  } else {
    run(progress, limit, scope) == Progress { ..progress, now: limit else progress.now }
  }

  action = next(progress, limit, scope) else return
  expansion.each_action_takes_room(progress, action, scope)
}

proof fn justified_run(progress: Progress, limit: Moment?, supplied: [Event], scope: Scope) {
  require are_justified(progress.events, supplied, scope)
  claim are_justified(run(progress, limit, scope).events, supplied, scope)
  decreases room(progress, scope)

  first_step(progress, limit, scope)
  action = next(progress, limit, scope) else return
  justified_run(acted(progress, action, scope), limit, supplied, scope)
}

proof fn justified_through(supplied: [Event], count: Int, limit: Moment?, scope: Scope) {
  require 0 <= count <= supplied.size
  claim are_justified(run(through(supplied[..count], scope), limit, scope).events, supplied, scope)

  if count > 0 {
    justified_through(supplied, count - 1, supplied[count - 1].at(), scope)
  }

  justified_run(through(supplied[..count], scope), limit, supplied, scope)
}

proof fn none_missed_in_run(occasion: Occasion, progress: Progress, limit: Moment?, scope: Scope) {
  require not is_missed(occasion, progress.events, progress.now, scope)
  claim not is_missed(occasion, run(progress, limit, scope).events, limit, scope)
  decreases room(progress, scope)

  first_step(progress, limit, scope)
  planned_in_time(occasion, tracked(progress.events, scope), progress.now, scope)
  action = next(progress, limit, scope) else return
  none_missed_in_run(occasion, acted(progress, action, scope), limit, scope)
}

proof fn planned_in_time(occasion: Occasion, versions: [Tracked], now: Moment, scope: Scope) {
  claim if now <= occasion.at
      and scope.lifecycle.get(occasion.rule) is some(rule)
      and schedule.applies(rule, occasion.version, versions, occasion.at, scope) {
    schedule.first_planned(versions, now, scope) is some(action) and action.at <= occasion.at
  } by {
    prove schedule.planned(occasion.version, occasion.rule, versions, now, scope) is some(plan)
      and plan.at <= occasion.at
  }
}

proof fn none_missed_through(occasion: Occasion, supplied: [Event], limit: Moment?, scope: Scope) {
  claim not is_missed(occasion, run(through(supplied, scope), limit, scope).events, limit, scope)

  if supplied.last() is some(last) {
    none_missed_through(occasion, supplied[..supplied.size - 1], last.at(), scope)
  }

  none_missed_in_run(occasion, through(supplied, scope), limit, scope)
}

proof fn late_run_adds_nothing(meter: Meter, progress: Progress, scope: Scope, period: Period) {
  require period.until <= (next(progress, none, scope)?.at else period.until)
  claim due(meter, run(progress, none, scope), scope, period) == due(meter, progress, scope, period)
  decreases room(progress, scope)

  first_step(progress, none, scope)
  action = next(progress, none, scope) else return
  event = expansion.event_for(action, scope.lifecycle[action.rule])
  harms.the_past_is_fixed(meter, progress.events, event, scope.keeps_versions, scope.table, period)
  late_run_adds_nothing(meter, acted(progress, action, scope), scope, period)
}

proof fn run_can_stop(meter: Meter, progress: Progress, end: Moment, scope: Scope, period: Period) {
  require period.until <= end
  claim due(meter, run(progress, none, scope), scope, period)
    == due(meter, run(progress, end, scope), scope, period)
  decreases room(progress, scope)

  first_step(progress, end, scope)
  if next(progress, end, scope) is some(action) {
    run_can_stop(meter, acted(progress, action, scope), end, scope, period)
  } else {
    late_run_adds_nothing(meter, progress, scope, period)
  }
}

// Where a rule is, once another has been put in at `position`.
spec fn shifted(rule: Int, position: Size) -> Int {
  if rule < position { rule } else { rule + 1 }
}

spec fn is_same_action(in_more: Action?, in_fewer: Action?, position: Size) -> Bool {
  a = in_more else return in_fewer is none
  in_fewer is some(b) and a == Action { ..b, rule: a.rule } and a.rule == shifted(b.rule, position)
}

proof fn same_plan(
  index: Size,
  rule: Size,
  versions: [Tracked],
  now: Moment,
  end: Moment,
  position: Size,
  more: Scope,
  fewer: Scope,
) {
  require adds_late_rule(more, fewer, position, end), rule < fewer.lifecycle.size
  claim is_same_action(
    schedule.planned(index, shifted(rule, position), versions, now, more),
    schedule.planned(index, rule, versions, now, fewer),
    position,
  )
}

proof fn same_next(
  versions: [Tracked],
  now: Moment,
  end: Moment,
  position: Size,
  more: Scope,
  fewer: Scope,
) {
  require adds_late_rule(more, fewer, position, end)

  spec in_more = schedule.next(versions, now, end, more)
  spec in_fewer = schedule.next(versions, now, end, fewer)
  claim is_same_action(in_more, in_fewer, position)

  if in_fewer is some(b) {
    same_plan(b.version, b.rule, versions, now, end, position, more, fewer)
  }

  if in_more is some(a) {
    prove a.rule != position
    rule = if a.rule < position { a.rule } else { a.rule - 1 }
    same_plan(a.version, rule, versions, now, end, position, more, fewer)
  }
}

spec fn is_same_progress(a: Progress, b: Progress) -> Bool {
  a.events == b.events and a.now == b.now
}

proof fn same_run(
  a: Progress,
  b: Progress,
  end: Moment,
  position: Size,
  more: Scope,
  fewer: Scope,
) {
  require adds_late_rule(more, fewer, position, end), is_same_progress(a, b)
  claim is_same_progress(run(a, end, more), run(b, end, fewer))
  decreases room(a, more)

  same_next(tracked(a.events, more), a.now, end, position, more, fewer)
  first_step(a, end, more)
  if next(a, end, more) is some(in_more) and next(b, end, fewer) is some(in_fewer) {
    same_run(acted(a, in_more, more), acted(b, in_fewer, fewer), end, position, more, fewer)
  }
}

proof fn same_through(supplied: [Event], end: Moment, position: Size, more: Scope, fewer: Scope) {
  require adds_late_rule(more, fewer, position, end), (supplied.last()?.at() else end) <= end
  require every i in 1..supplied.size { supplied[i - 1].at() <= supplied[i].at() }
  claim is_same_progress(
    run(through(supplied, more), end, more),
    run(through(supplied, fewer), end, fewer),
  )

  if supplied.last() is some(last) {
    same_through(supplied[..supplied.size - 1], last.at(), position, more, fewer)
  }

  same_run(through(supplied, more), through(supplied, fewer), end, position, more, fewer)
}
