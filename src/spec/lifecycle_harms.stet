// What lifecycle rules must never do to a customer. A bill is proved to follow
// `expansion.complete`, and these lemmas check that in turn, over whole histories.
part proofs/lifecycle_harms

import ../agenda { Action }
import ../history { Event }
import ../scope { Scope, Tracked }
import ../versions { Period }
import ./billing
import ./expansion { Progress, acted, complete, run, through, tracked }
import ./harms
import ./meters { Meter }
import ./schedule

// Each event that I'm billed for is my own, or the action of a rule whose conditions held just
// then.
pub proof fn a_rule_acts_only_when_it_applies(supplied: [Event], scope: Scope) {
  claim are_justified(complete(supplied, scope).events, supplied, scope)

  justified_through(supplied, supplied.size, none, scope)
}

spec fn are_justified(events: [Event], supplied: [Event], scope: Scope) -> Bool {
  event = events.last() else return true
  earlier = events[..events.size - 1]
  are_justified(earlier, supplied, scope)
    and (supplied.has(event) or any action: Action { justifies(action, event, earlier, scope) })
}

spec fn justifies(action: Action, event: Event, earlier: [Event], scope: Scope) -> Bool {
  scope.lifecycle.get(action.rule) is some(rule)
    and event == expansion.event_for(action, rule)
    and schedule.applies(rule, action.version, tracked(earlier, scope), action.at, scope)
}

// A rule and a version, by their positions, at a moment.
pub data Occasion { rule: Size, version: Size, at: Moment } where version < Size.max_items()

// Once all of a moment's events and actions are over, no rule applies to any version of mine.
pub proof fn no_action_is_missed(occasion: Occasion, supplied: [Event], scope: Scope) {
  claim not is_missed(occasion, complete(supplied, scope).events, none, scope)

  none_missed_through(occasion, supplied, none, scope)
}

// Whether the rule applies at a moment that's between two events, or the last one and `until`.
spec fn is_missed(occasion: Occasion, events: [Event], until: Moment?, scope: Scope) -> Bool {
  event = events.last() else return false
  is_missed(occasion, events[..events.size - 1], event.at(), scope)
    or (event.at() <= occasion.at
      and not (until is some(end) and end <= occasion.at)
      and scope.lifecycle.get(occasion.rule) is some(rule)
      and schedule.applies(rule, occasion.version, tracked(events, scope), occasion.at, scope))
}

// What I do after a period doesn't change my bill for it, whatever my rules are.
pub proof fn the_past_is_fixed(
  meter: Meter,
  supplied: [Event],
  later: Event,
  scope: Scope,
  period: Period,
) {
  require period.until <= later.at()
  claim due(meter, complete(supplied + [later], scope), scope, period)
    == due(meter, complete(supplied, scope), scope, period)

  late_run_adds_nothing(meter, through(supplied + [later], scope), scope, period)
  run_can_stop(meter, through(supplied, scope), later.at(), scope, period)
}

// A rule changes nothing in a period that ends by its `from`, wherever I list it.
pub proof fn a_rule_is_not_retroactive(
  meter: Meter,
  supplied: [Event],
  position: Size,
  more: Scope,
  fewer: Scope,
  period: Period,
) {
  require adds_late_rule(more, fewer, position, period.until)
  require every i in 1..supplied.size { supplied[i - 1].at() <= supplied[i].at() }
  claim due(meter, complete(supplied, more), more, period)
    == due(meter, complete(supplied, fewer), fewer, period)

  if supplied.last() is some(last) and period.until <= last.at() {
    earlier = supplied[..supplied.size - 1]
    a_rule_is_not_retroactive(meter, earlier, position, more, fewer, period)
    the_past_is_fixed(meter, earlier, last, more, period)
    the_past_is_fixed(meter, earlier, last, fewer, period)
  } else {
    same_through(supplied, period.until, position, more, fewer)
    run_can_stop(meter, through(supplied, more), period.until, more, period)
    run_can_stop(meter, through(supplied, fewer), period.until, fewer, period)
  }
}

// Whether they differ just by the rule at `position`, whose `from` is `start` or later.
spec fn adds_late_rule(more: Scope, fewer: Scope, position: Size, start: Moment) -> Bool {
  more.lifecycle.get(position) is some(rule)
    and rule.from is some(from)
    and start <= from
    and fewer.lifecycle == more.lifecycle.without(position)
    and fewer.key == more.key
    and fewer.keeps_versions == more.keeps_versions
    and fewer.table == more.table
}

internal spec fn due(meter: Meter, written: Progress, scope: Scope, period: Period) -> Int {
  billing.due_until(meter, written.events, none, scope.keeps_versions, scope.table, period)
}
