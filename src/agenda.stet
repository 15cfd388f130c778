// Finds what the lifecycle rules do next to an object, without looking at all its versions, or at
// rules that can't act on it.
part proofs/agenda

import ./bounds { Bounds }
import ./scope { Scope, Tracked }
import ./spec/schedule
import ./tally { Tally }
import ./time_units { micros_per_day }
import ./versions { Status }

// What a rule will do to a version, unless something changes first. Both are given by position.
pub data Action {
  at: Moment,
  is_on_old: Bool,
  version: Size,
  price: Int,  // From `Scope.target_price`.
  rule: Size,
}

fn comes_before(a: Action, b: Action) -> Bool {
  claim result == schedule.precedes(a, b)

  (a.at, a.is_on_old, a.version, a.price, a.rule) < (b.at, b.is_on_old, b.version, b.price, b.rule)
}

pub type Agenda {
  pub readonly versions: List<Tracked> = [],
  pub readonly now: Moment = Moment.epoch(),
  bounds: Bounds,

  // The positions of the rules that may yet act. An account can have thousands of others.
  candidates: List<Size>,

  // It has a 1 for each old version.
  old_ones: Tally,

  // Every action that's planned, and some that no longer are, which are dropped when they come up.
  queue: Heap<Action> = Heap(),
}

pub fn Agenda.new(bounds: Bounds, scope: Scope) -> Agenda {
  proved require scope.is_valid()
  claim result.is_up_to_date(scope) and result.versions.is_empty() and result.now == Moment.epoch()

  var candidates = List<Size>()
  for position, rule in scope.lifecycle {
    if bounds.may_select(rule, scope) { candidates.push(position) }
  }

  Agenda { bounds, candidates, old_ones: Tally(bounds.most_versions) }
}

// Goes on to the next action, if there's one before `limit`, and otherwise to `limit`. An action
// stays the next one until `update` is told what it did.
pub fn Agenda.next(edit self, limit: Moment?, scope: Scope) -> Action? {
  proved require @is_up_to_date(scope), @versions.is_empty() or @now <= (limit else @now)
  claim result == schedule.next(@versions, old @now, limit, scope)
  claim @now == (result?.at else limit else old @now)
  claim @versions == old @versions and @is_up_to_date(scope)

  var first = @first_planned(scope)
  if first is some(action) and limit is some(end) and end <= action.at { first = none }
  later = first?.at else limit else @now

  // A plan stays the same until its time.
  prove every index: Size {
    every position: Size {
      schedule.planned(index, position, @versions, later, scope)
        == schedule.planned(index, position, @versions, @now, scope)
    }
  }

  @now = later
  first
}

fn Agenda.first_planned(edit self, scope: Scope) -> Action? {
  proved require @is_up_to_date(scope)
  claim result == schedule.first_planned(@versions, @now, scope)
  claim @versions == old @versions and @now == old @now and @is_up_to_date(scope)

  while @queue.peek() is some(top) {
    invariant @is_up_to_date(scope)

    if @plan(top.version, top.rule, scope) == top {
      prove every i, other in @queue.items() { not schedule.precedes(other, top) } by {
        top_is_first(@queue.items(), i)
      }

      prove schedule.is_first(top, @versions, @now, scope)
      return top
    }

    @queue.pop(comes_before)
  }

  none
}

// Takes in a version that has just changed, or been uploaded, and plans what follows from that.
pub fn Agenda.update(edit self, index: Size, version: Tracked, scope: Scope) {
  require index < @old_ones.size, index <= @versions.size, @bounds.contains(version, scope)
  proved require @is_up_to_date(scope)
  claim @versions == with_version(old @versions, index, version)
  claim @now == old @now and @is_up_to_date(scope)

  spec before = @versions
  is_newly_old = @record(index, version)
  @drop_ended_rules(scope)
  @plan_after_change(index, is_newly_old, scope, proof_only(before))
}

// Returns whether the version has just become old.
fn Agenda.record(edit self, index: Size, version: Tracked) -> Bool {
  was_old = @versions.get(index) is some(was) and was.status is :retained
  is_old = version.status is :retained
  if index == @versions.size { @versions.push(version) } else { @versions[index] = version }
  if is_old != was_old {
    @old_ones.add(index, if is_old { 1 } else { -1 })
  }

  is_old and not was_old
}

// Time only goes forward from the first upload, so a rule that has ended can't act again. To keep
// it would take time for every later version.
fn Agenda.drop_ended_rules(edit self, scope: Scope) {
  @candidates.retain(position => not scope.lifecycle[position].has_ended(@now))
}

// Brings the queue up to date. It was so for `before`, which differs only in the version at
// `index`.
fn Agenda.plan_after_change(
  edit self,
  index: Size,
  is_newly_old: Bool,
  scope: Scope,
  before: ProofOnly<List<Tracked>>,
) {
  proved require index <= before.size,
    index < @versions.size,
    @versions == with_version(before, index, @versions[index])
  proved require is_newly_old == (is_old_at(index, @versions) and not is_old_at(index, before))
  proved require @can_plan(scope), has_all(@queue.items(), before, @now, scope)
  claim @is_up_to_date(scope)

  for count in 0..@candidates.size {
    // The queue has what was planned before the change, and what the rules so far plan after it.
    invariant has_all(@queue.items(), before, @now, scope)
    invariant every i: Size {
      every done in @candidates[..count] {
        is_in(@queue.items(), schedule.planned(i, done, @versions, @now, scope))
      }
    }

    position = @candidates[count]
    @enqueue(index, position, scope)

    // With one more old version, just one other can come to have enough newer ones.
    kept = scope.lifecycle[position].keep_newest
    if is_newly_old and kept > 0 { @enqueue(@first_with_at_most(kept, index), position, scope) }

    prove every i: Size {
      is_in(@queue.items(), schedule.planned(i, position, @versions, @now, scope))
    } by {
      if i != index {
        other_plans(before, index, @versions[index], i, position, @now, scope)
      }
    }
  }

  proof only_candidates_plan(self, scope)
}

pub spec fn with_version(versions: [Tracked], index: Size, version: Tracked) -> [Tracked] {
  if index < versions.size { versions.with_item_at(index, version) } else { versions + [version] }
}

// Returns the first version that has at most that many newer old ones, or else `last`.
fn Agenda.first_with_at_most(self, newer: Int, last: Size) -> Size {
  proved require @is_counted(), last < @versions.size
  claim every i in 0..last {
    if is_old_at(i, @versions) and schedule.newer_old(i, @versions) == newer { result == i }
  }

  var low: Size = 0, high = last
  while low < high {
    invariant low <= high <= last
    invariant every i in 0..last {
      if is_old_at(i, @versions) and schedule.newer_old(i, @versions) == newer { low <= i <= high }
    }

    middle = (low + high) / 2
    proof tally_counts_newer(self, middle)

    if @old_ones.total_after(middle) <= newer { high = middle } else { low = middle + 1 }
  }

  low
}

fn Agenda.enqueue(edit self, index: Size, position: Size, scope: Scope) {
  proved require scope.is_valid(), @is_counted(), @is_ordered()
  claim @is_ordered() and every action in (old @queue).items() { @queue.items().has(action) }
  claim is_in(@queue.items(), schedule.planned(index, position, @versions, @now, scope))

  if @plan(index, position, scope) is some(action) { @queue.push(action, comes_before) }
}

// Returns what the rule at `position` will do to the version at `index`, if nothing changes.
fn Agenda.plan(self, index: Size, position: Size, scope: Scope) -> Action? {
  proved require scope.is_valid(), @is_counted()
  claim result == schedule.planned(index, position, @versions, @now, scope)

  version = @versions[index]
  proof tally_counts_newer(self, index)
  rule = scope.lifecycle[position]
  if version.status != (if rule.old { Status.retained } else { Status.current }) { return none }
  if not scope.matches(rule, version.size) { return none }
  if rule.keep_newest > 0 and @old_ones.total_after(index) < rule.keep_newest { return none }
  price = scope.target_price(rule)
  if price >= scope.table.classes[version.class].per_gb_month.units { return none }

  var start = version.became_old else version.uploaded
  if rule.op is :move { start = max(start, version.raised else start) }
  at = max(try days_after(start, rule.after_days), max(@now, rule.from else @now))
  if rule.has_ended(at) { return none }
  Action { at, is_on_old: rule.old, version: index, price, rule: position }
}

// Returns none if that's after the last moment that there is.
fn days_after(start: Moment, days: Int) -> Moment? {
  micros = i128(days) * micros_per_day + start.micros()
  Moment.checked_from_micros(try Int.of(micros))
}
