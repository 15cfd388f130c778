// What an object's history is with the lifecycle rules' actions written out. Only claims use this
// module.
import ../agenda { Action }
import ../history { Delete, Event, History, Move, Object }
import ../lifecycle { Rule }
import ../prices { PriceTable }
import ../scope { Scope, Tracked }
import ../writer { Deed, Outcome }
import ./billing { Held }
import ./schedule

// What has been written out up to `now`.
pub spec data Progress { events: List<Event>, deeds: List<Deed>, now: Moment }

pub spec fn scope_of(object: Object, history: History, table: PriceTable) -> Scope {
  Scope {
    key: object.key,
    keeps_versions: object.keeps_versions,
    lifecycle: history.lifecycle,
    table,
  }
}

pub spec fn objects(history: History, table: PriceTable) -> [Object] {
  history.objects.map(object => written_out(object, history, table))
}

pub spec fn written_out(object: Object, history: History, table: PriceTable) -> Object {
  opaque
  events = complete(object.events, scope_of(object, history, table)).events
  if events.size > 1 << 48 { return object }  // No List is so long.
  Object { ..object, events }
}

pub spec fn deeds_of(object: Object, history: History, table: PriceTable) -> [Deed] {
  opaque
  complete(object.events, scope_of(object, history, table)).deeds
}

pub spec fn is_accepted(object: Object, history: History, table: PriceTable) -> Bool {
  opaque
  is_possible(object.events, scope_of(object, history, table))
}

// The rules go on acting after the last event.
pub spec fn complete(supplied: [Event], scope: Scope) -> Progress {
  run(through(supplied, scope), none, scope)
}

// Up to the last of these events.
pub spec fn through(supplied: [Event], scope: Scope) -> Progress {
  event = supplied.last() else return Progress { events: [], deeds: [], now: Moment.epoch() }
  ready = run(through(supplied[..supplied.size - 1], scope), event.at(), scope)
  Progress { ..ready, events: ready.events + [event] }
}

// Whether every supplied event could have happened, after the actions before it.
pub spec fn is_possible(supplied: [Event], scope: Scope) -> Bool {
  every i, event in supplied {
    (i == 0 or supplied[i - 1].at() <= event.at())
      and can_follow(event, run(through(supplied[..i], scope), event.at(), scope), scope)
  }
}

pub spec fn can_follow(event: Event, ready: Progress, scope: Scope) -> Bool {
  billing.can_happen(event, held(ready.events, scope), scope.table)
}

// Takes every action that comes before `limit`.
pub spec fn run(progress: Progress, limit: Moment?, scope: Scope) -> Progress {
  decreases room_to_act(held(progress.events, scope), scope.table)
  claim result.now == (limit else result.now)

  action = schedule.next(tracked(progress.events, scope), progress.now, limit, scope)
    else return Progress { ..progress, now: limit else progress.now }
  proof each_action_takes_room(progress, action, scope)
  run(acted(progress, action, scope), limit, scope)
}

pub spec fn acted(progress: Progress, action: Action, scope: Scope) -> Progress {
  rule = scope.lifecycle.get(action.rule) else return progress
  version = tracked(progress.events, scope).get(action.version) else return progress
  outcome: Outcome = if rule.class is not none {
    :moved
  } else if scope.keeps_versions and not rule.old {
    :made_old
  } else {
    :removed
  }

  deed = Deed { rule: action.rule, at: action.at, version, outcome }
  Progress {
    events: progress.events + [event_for(action, rule)],
    deeds: progress.deeds + [deed],
    now: action.at,
  }
}

pub spec fn event_for(action: Action, rule: Rule) -> Event {
  number = action.version + 1
  if rule.class is some(class) { return :move(Move { at: action.at, class, version: number }) }
  :delete(Delete { at: action.at, version: if rule.old { number } else { none } })
}

pub spec fn held(events: [Event], scope: Scope) -> [Held] {
  billing.held(events, scope.keeps_versions, scope.table)
}

// The versions after these events, with the times that their ages count from.
pub spec fn tracked(events: [Event], scope: Scope) -> [Tracked] {
  claim result.size == held(events, scope).size
  claim every i, version in result { as_held(version) == held(events, scope)[i] }

  event = events.last() else return []
  aged(tracked(events[..events.size - 1], scope), event, held(events, scope), scope.table)
}

pub spec fn aged(before: [Tracked], event: Event, after: [Held], table: PriceTable) -> [Tracked] {
  changed = range_list(0, min(before.size, after.size))
    .map(i => changed_to(before[i], after[i], event.at(), table))
  :put(put) = event else return changed
  class = billing.class_of(put.class, table)
  changed + [Tracked { size: put.bytes, class, since: put.at, status: :current, uploaded: put.at }]
}

pub spec fn changed_to(was: Tracked, now: Held, at: Moment, table: PriceTable) -> Tracked {
  is_raised = table.storage_price(was.class) < table.storage_price(now.class)
  Tracked {
    ..was,
    class: now.class,
    since: now.since,
    status: now.status,
    became_old: match now.status {
      :current => none
      :retained if was.status is :current => at
      else => was.became_old
    },
    raised: if is_raised { at } else { was.raised },
  }
}

pub spec fn as_held(version: Tracked) -> Held {
  Held { size: version.size, class: version.class, since: version.since, status: version.status }
}

// The rules can't act for ever, since each action lowers a version's price or its status.
pub spec fn room_to_act(versions: [Held], table: PriceTable) -> Int {
  claim result >= 0

  versions.sum(version => match version.status {
    :current => table.storage_price(version.class) + 2
    :retained => table.storage_price(version.class) + 1
    :deleted => 0
  })
}

pub proof fn each_action_takes_room(progress: Progress, action: Action, scope: Scope) {
  require schedule.planned(
    action.version,
    action.rule,
    tracked(progress.events, scope),
    progress.now,
    scope,
  ) == action
  claim room_to_act(held(acted(progress, action, scope).events, scope), scope.table)
    < room_to_act(held(progress.events, scope), scope.table)

  event = event_for(action, scope.lifecycle[action.rule])
  before = held(progress.events, scope)
  prove schedule.selects(
    scope.lifecycle[action.rule],
    tracked(progress.events, scope)[action.version],
    scope,
  )
  prove held(progress.events + [event], scope)
    == billing.direct_effect(event, before, scope.keeps_versions, scope.table)
}

// With no rules, an object is accepted and billed as it stands.
pub proof fn no_rules_change_nothing(object: Object, history: History, table: PriceTable) {
  require history.lifecycle.is_empty()
  claim written_out(object, history, table) == object
  claim is_accepted(object, history, table)
    == billing.is_possible(object.events, object.keeps_versions, table)

  scope = scope_of(object, history, table)
  nothing_is_added(object.events, none, scope)
}

proof fn nothing_is_added(supplied: [Event], limit: Moment?, scope: Scope) {
  require scope.lifecycle.is_empty()

  spec ready = run(through(supplied, scope), limit, scope)
  claim ready.events == supplied and ready.deeds.is_empty()

  if supplied.last() is some(last) {
    nothing_is_added(supplied[..supplied.size - 1], last.at(), scope)
  }
}
