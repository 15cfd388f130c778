// Shows that the queue has every action that the rules plan, so its first is theirs.
part of agenda

pub spec fn Agenda.is_up_to_date(self, scope: Scope) -> Bool {
  @can_plan(scope) and has_all(@queue.items(), @versions, @now, scope)
}

// It's up to date, except that the queue may lack some actions.
spec fn Agenda.can_plan(self, scope: Scope) -> Bool {
  scope.is_valid() and @is_counted() and @is_ordered() and @has_candidates(scope)
}

spec fn Agenda.is_counted(self) -> Bool {
  @versions.size <= @old_ones.size and every i, count in @old_ones.counts() {
    count == if is_old_at(i, @versions) { 1 } else { 0 }
  }
}

spec fn is_old_at(index: Int, versions: [Tracked]) -> Bool {
  versions.get(index) is some(version) and version.status is :retained
}

spec fn Agenda.is_ordered(self) -> Bool { is_heap(@queue.items(), comes_before) }

// A rule that isn't a candidate is for none of the versions, or has ended.
spec fn Agenda.has_candidates(self, scope: Scope) -> Bool {
  (every version in @versions { @bounds.contains(version, scope) })
    and every position, rule in scope.lifecycle {
      @candidates.has(position)
        or not @bounds.may_select(rule, scope)
        or (@versions.size > 0 and rule.has_ended(@now))
    }
}

proof fn only_candidates_plan(agenda: Agenda, scope: Scope) {
  require scope.is_valid(), agenda.has_candidates(scope)
  claim every index: Size {
    every position: Size {
      agenda.candidates.has(position)
        or schedule.planned(index, position, agenda.versions, agenda.now, scope) is none
    }
  }
}

spec fn has_all(queue: [Action], versions: [Tracked], now: Moment, scope: Scope) -> Bool {
  every index: Size {
    every position: Size {
      is_in(queue, schedule.planned(index, position, versions, now, scope))
    }
  }
}

spec fn is_in(queue: [Action], planned: Action?) -> Bool {
  action = planned else return true
  queue.has(action)
}

proof fn tally_counts_newer(agenda: Agenda, index: Size) {
  require agenda.is_counted(), index < agenda.old_ones.size
  claim agenda.old_ones.counts()[index + 1..].sum() == schedule.newer_old(index, agenda.versions)
  decreases agenda.old_ones.size - index

  if index + 1 < agenda.old_ones.size { tally_counts_newer(agenda, index + 1) }
}

proof fn top_is_first(queue: [Action], index: Size) {
  require is_heap(queue, comes_before), index < queue.size
  claim not schedule.precedes(queue[index], queue[0])

  if index > 0 { top_is_first(queue, (index - 1) / 2) }
}

// A change to one version gives another a new action only by bringing it up to `keep_newest`.
proof fn other_plans(
  was: [Tracked],
  changed: Size,
  version: Tracked,
  index: Size,
  position: Size,
  now: Moment,
  scope: Scope,
) {
  require changed <= was.size, index != changed, position < scope.lifecycle.size
  require scope.is_valid()

  spec after = with_version(was, changed, version)
  spec kept = scope.lifecycle[position].keep_newest
  claim schedule.planned(index, position, after, now, scope) is none
    or schedule.planned(index, position, after, now, scope)
      == schedule.planned(index, position, was, now, scope)
    or (version.status is :retained
      and not is_old_at(changed, was)
      and kept > 0
      and index < changed
      and is_old_at(index, after)
      and schedule.newer_old(index, after) == kept)
}
