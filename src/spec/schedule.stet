// What the lifecycle rules do to an object, and when. Only claims use this module.
//
// The code keeps a queue, and looks only at the versions that change. Here, every rule is tried on
// every version before each action. The code tells a move from a delete by its `op`, and the claims
// by whether it has a `class`. Those agree for any rule that `lifecycle.check` accepts.
import ../agenda { Action }
import ../lifecycle { Rule }
import ../scope { Scope, Tracked }
import ./billing

// Whether all of a rule's conditions hold for a version at a moment.
pub spec fn applies(rule: Rule, index: Int, versions: [Tracked], at: Moment, scope: Scope) -> Bool {
  version = versions.get(index) else return false
  selects(rule, version, scope)
    and newer_old(index, versions) >= rule.keep_newest
    and at.micros() >= ripe_at(rule, version)
    and (rule.from else at) <= at
    and not (rule.until is some(until) and until <= at)
}

pub spec fn selects(rule: Rule, version: Tracked, scope: Scope) -> Bool {
  scope.key.starts_with(rule.prefix)
    and version.size >= rule.min_bytes
    and (if rule.old { version.status is :retained } else { version.status is :current })
    and price_after(rule, scope) < scope.table.storage_price(version.class)
}

// A delete counts as cheaper than any class.
pub spec fn price_after(rule: Rule, scope: Scope) -> Int {
  name = rule.class else return -1
  scope.table.storage_price(billing.class_of(name, scope.table))
}

pub spec fn newer_old(index: Int, versions: [Tracked]) -> Int {
  if not 0 <= index < versions.size { return 0 }
  versions[index + 1..].count(version => version.status is :retained)
}

// When the version has waited long enough, in microseconds.
pub spec fn ripe_at(rule: Rule, version: Tracked) -> Int {
  born = version.became_old else version.uploaded
  start = if rule.class is none { born } else { max(born, version.raised else born) }
  start.micros() + rule.after_days * 86_400_000_000
}

// What a rule will do to a version if nothing changes, at the first moment that it applies.
pub spec fn planned(
  index: Size,
  position: Size,
  versions: [Tracked],
  now: Moment,
  scope: Scope,
) -> Action? {
  opaque

  claim if result is some(action) {
    action.version == index
      and action.rule == position
      and action.at >= now
      and index < versions.size
      and position < scope.lifecycle.size
  }

  version = try versions.get(index)
  rule = try scope.lifecycle.get(position)
  micros = max(ripe_at(rule, version), max(now, rule.from else now).micros())

  // No Moment is so late, and no List so long.
  if micros > 1 << 59 or index >= Size.max_items() { return none }
  at = try Moment.checked_from_micros(micros)
  if not applies(rule, index, versions, at, scope) { return none }
  Action {
    at,
    is_on_old: rule.old,
    version: index,
    price: price_after(rule, scope),
    rule: position,
  }
}

pub spec fn precedes(a: Action, b: Action) -> Bool {
  if a.at != b.at { return a.at < b.at }
  if a.is_on_old != b.is_on_old { return b.is_on_old }
  if a.version != b.version { return a.version < b.version }
  if a.price != b.price { return a.price < b.price }
  a.rule < b.rule
}

// Whether it's the first of the planned actions, or none if there are none.
pub spec fn is_first(first: Action?, versions: [Tracked], now: Moment, scope: Scope) -> Bool {
  is_planned(first, versions, now, scope) and every index: Size {
    every position: Size {
      is_no_later(first, planned(index, position, versions, now, scope))
    }
  }
}

spec fn is_planned(first: Action?, versions: [Tracked], now: Moment, scope: Scope) -> Bool {
  action = first else return true
  planned(action.version, action.rule, versions, now, scope) == action
}

spec fn is_no_later(first: Action?, plan: Action?) -> Bool {
  other = plan else return true
  first is some(action) and not precedes(other, action)
}

pub spec fn first_planned(versions: [Tracked], now: Moment, scope: Scope) -> Action? {
  opaque

  claim is_first(result, versions, now, scope)

  first_among(min(versions.size, Size.max_items()), versions, now, scope)
}

// The first that's planned for any of the first `count` versions.
spec fn first_among(count: Size, versions: [Tracked], now: Moment, scope: Scope) -> Action? {
  claim is_planned(result, versions, now, scope)
  claim every index: Size {
    every position: Size {
      index >= count or is_no_later(result, planned(index, position, versions, now, scope))
    }
  }

  if count <= 0 { return none }
  earlier_of(
    first_among(count - 1, versions, now, scope),
    first_for(count - 1, scope.lifecycle.size, versions, now, scope),
  )
}

// The first that's planned for one version, by any of the first `count` rules.
spec fn first_for(
  index: Size,
  count: Size,
  versions: [Tracked],
  now: Moment,
  scope: Scope,
) -> Action? {
  claim is_planned(result, versions, now, scope)
  claim every position: Size {
    position >= count or is_no_later(result, planned(index, position, versions, now, scope))
  }

  if count <= 0 { return none }
  earlier_of(
    first_for(index, count - 1, versions, now, scope),
    planned(index, count - 1, versions, now, scope),
  )
}

spec fn earlier_of(a: Action?, b: Action?) -> Action? {
  if is_no_later(a, b) { a } else { b }
}

// An object's own events come before the actions of the same moment.
pub spec fn next(versions: [Tracked], now: Moment, limit: Moment?, scope: Scope) -> Action? {
  action = try first_planned(versions, now, scope)
  if limit is some(end) and end <= action.at { none } else { action }
}
