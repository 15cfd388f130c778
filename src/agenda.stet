// Finds what the lifecycle rules do next to an object, without looking at all its versions.
import ./lifecycle { Rule }
import ./prices { ClassId, Count, PriceTable }
import ./storage
import ./tally { Tally }
import ./versions { Status }

// What stays the same throughout an object's history.
pub data Scope { key: Str, keeps_versions: Bool, lifecycle: [Rule], table: read PriceTable }

// What the rules need to know of a version.
pub data Tracked {
  size: Count,
  class: ClassId,
  since: Moment,  // When it came to that class.
  status: Status,
  uploaded: Moment,
  became_old: Moment? = none,  // It's none while the version is current.
  raised: Moment? = none,      // When it last moved to a higher storage price.
}

// What a rule will do to a version, unless something changes first. Both are given by position.
pub data Action {
  at: Moment,
  is_on_old: Bool,
  version: Size,
  price: Int,  // The storage price that a move goes to, in a Price's units, or `delete_price`.
  rule: Size,
}

// It's below every real price, so a delete comes before any move.
const delete_price = -1

fn comes_before(a: Action, b: Action) -> Bool {
  (a.at, a.is_on_old, a.version, a.price, a.rule) < (b.at, b.is_on_old, b.version, b.price, b.rule)
}

pub type Agenda {
  pub readonly versions: List<Tracked> = [],
  pub readonly now: Moment = Moment.epoch(),

  // It has a 1 for each old version.
  old_ones: Tally,

  // Every action that's planned, and some that no longer are, which `next` drops.
  queue: Heap<Action> = Heap(),
}

pub fn Agenda.new(most_versions: Size) -> Agenda { Agenda { old_ones: Tally(most_versions) } }

// Goes on to the next action, if there's one before `limit`, and otherwise to `limit`. An action
// stays the next one until `update` is told what it did.
pub fn Agenda.next(edit self, limit: Moment?, scope: Scope) -> Action? {
  while @queue.peek() is some(top) and @plan(top.version, top.rule, scope) != top {
    @queue.pop(comes_before)
  }

  if @queue.peek() is some(first) and not (limit is some(end) and end <= first.at) {
    @now = first.at
    return first
  }

  @now = limit else @now
  none
}

// Records that a version has just changed, or been uploaded.
pub fn Agenda.update(edit self, index: Size, version: Tracked, scope: Scope) {
  was_old = @versions.get(index) is some(was) and was.status is :retained
  is_old = version.status is :retained
  if index == @versions.size { @versions.push(version) } else { @versions[index] = version }
  if is_old != was_old {
    @old_ones.add(index, if is_old { 1 } else { -1 })
  }

  for position, rule in scope.lifecycle {
    @enqueue(index, position, scope)

    // With one more old version, just one other can come to have enough newer ones.
    if is_old and not was_old and rule.keep_newest > 0 {
      @enqueue(@first_with_at_most(rule.keep_newest, index), position, scope)
    }
  }
}

// Returns the first version that has at most that many newer old ones, or else `last`.
fn Agenda.first_with_at_most(self, newer: Int, last: Size) -> Size {
  var low: Size = 0, high = last
  while low < high {
    middle = (low + high) / 2
    if @old_ones.total_after(middle) <= newer { high = middle } else { low = middle + 1 }
  }

  low
}

fn Agenda.enqueue(edit self, index: Size, position: Size, scope: Scope) {
  if @plan(index, position, scope) is some(action) { @queue.push(action, comes_before) }
}

// Returns what the rule at `position` will do to the version at `index`, if nothing changes.
fn Agenda.plan(self, index: Size, position: Size, scope: Scope) -> Action? {
  version = @versions[index]
  rule = scope.lifecycle[position]
  if version.status != (if rule.old { Status.retained } else { Status.current }) { return none }
  if version.size < rule.min_bytes or not scope.key.starts_with(rule.prefix) { return none }
  if rule.keep_newest > 0 and @old_ones.total_after(index) < rule.keep_newest { return none }

  var start = version.became_old else version.uploaded, price = delete_price
  if rule.class is some(name) {
    to = scope.table.find_class(name) else panic("the rules have been checked")
    if not scope.table.is_cheaper(to, than: version.class) { return none }
    start = max(start, version.raised else start)
    price = scope.table.classes[to].per_gb_month.units
  }

  at = max(try days_after(start, rule.after_days), max(@now, rule.from else @now))
  if rule.until is some(until) and until <= at { return none }
  Action { at, is_on_old: rule.old, version: index, price, rule: position }
}

// Returns none if that's after the last moment that there is.
fn days_after(start: Moment, days: Int) -> Moment? {
  micros = i128(days) * 24 * storage.micros_per_hour + start.micros()
  Moment.checked_from_micros(try Int.of(micros))
}
