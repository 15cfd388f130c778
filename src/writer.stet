// Writes out the lifecycle rules' actions on an object, as ordinary events among its own.
part proofs/writer

import ./agenda { Action, Agenda }
import ./bounds { Bounds }
import ./history { Delete, Event, Move, Object }
import ./lifecycle { Rule, are_valid }
import ./prices { PriceTable }
import ./scope { Scope, Tracked }
import ./spec/billing
import ./spec/expansion { Progress }
import ./timeline { Timeline }
import ./versions { Version }

pub type Outcome = moved | made_old | removed

// An action that was taken. The rule is given by its position, and the version is as it was before.
pub data Deed { rule: Size, at: Moment, version: Tracked, outcome: Outcome }

pub data WrittenOut { object: Object, deeds: List<Deed> }

type Writer { timeline: Timeline, agenda: Agenda, events: List<Event> = [], deeds: List<Deed> = [] }

pub fn write_out(object: Object, lifecycle: [Rule], table: PriceTable) -> WrittenOut {
  spec given = Scope { key: object.key, keeps_versions: object.keeps_versions, lifecycle, table }
  spec whole = expansion.complete(object.events, given)

  proved require are_valid(lifecycle, table)
  claim succeeds == expansion.is_possible(object.events, given)
  claim if succeeds {
    result.object.events == whole.events and result.deeds == whole.deeds
  }

  claim if succeeds {
    result.object == Object { ..object, events: result.object.events }
  }

  claim if succeeds {
    billing.is_possible(whole.events, object.keeps_versions, table)
  }

  scope = Scope { key: object.key, keeps_versions: object.keeps_versions, lifecycle, table }
  var writer = Writer {
    timeline: Timeline(object.keeps_versions),
    agenda: Agenda(Bounds.of(object.events, table), scope),
  }

  for index in 0..object.events.size {
    // The timeline and the agenda have kept up with the events so far.
    invariant writer.is_sound(scope)
    invariant writer.progress() == expansion.through(object.events[..index], scope)
    invariant expansion.is_possible(object.events[..index], scope)

    // The agenda has stopped at the latest event, so one that's in order isn't in its past.
    invariant if index == 0 {
      writer.events.is_empty()
    } else {
      writer.agenda.now == object.events[index - 1].at()
    }

    timeline.with_event(object, index, event => {
      writer.act_until(event.at(), scope)
      writer.write(event, scope)
    })
  }

  writer.act_until(none, scope)
  WrittenOut { object: Object { ..object, events: take writer.events }, deeds: take writer.deeds }
}

fn Writer.act_until(edit self, limit: Moment?, scope: Scope) {
  proved require @is_sound(scope), @events.is_empty() or @agenda.now <= (limit else @agenda.now)
  claim @is_sound(scope)
  claim @progress() == expansion.run((old self).progress(), limit, scope)

  loop {
    invariant @is_sound(scope)
    invariant expansion.run(@progress(), limit, scope)
      == expansion.run((old self).progress(), limit, scope)

    action = @agenda.next(limit, scope) else return
    @act(action, scope)
  }
}

fn Writer.act(edit self, action: Action, scope: Scope) {
  proved require @is_sound(scope), @agenda.now == action.at
  claim @is_sound(scope)
  claim @progress() == expansion.acted((old self).progress(), action, scope)

  rule = scope.lifecycle[action.rule]
  at = action.at
  number = action.version + 1
  (event, outcome): (Event, Outcome) = match rule.op {
    :move => (:move(Move { at, class: rule.destination(), version: number }), :moved)
    :delete if rule.old => (:delete(Delete { at, version: number }), :removed)
    :delete => (:delete(Delete { at }), if scope.keeps_versions { :made_old } else { :removed })
  }

  version = @agenda.versions[action.version]
  @write(event, scope) catch _ { panic("a rule acts only on a version that's there") }
  @deeds.push(Deed { rule: action.rule, at, version, outcome })
}

fn Writer.write(edit self, event: Event, scope: Scope) {
  proved require @is_sound(scope), @agenda.now == event.at()
  claim succeeds == billing.can_happen(event, expansion.held(old @events, scope), scope.table)
  claim if succeeds { @is_sound(scope) }
  claim if succeeds {
    @events == old @events + [event] and @agenda.now == event.at()
  }

  spec was = @timeline
  spec before = @agenda.versions
  subject = @timeline.subject(event)
  @timeline.apply(event, scope.table)
  @events.push(event)

  // An event can change only the version that it's about, and the one that it makes current.
  if subject is some(index) { @track(index, scope) }
  if @timeline.current() is some(index) and index != subject { @track(index, scope) }
  proof aged_alike(before, @agenda.versions, event, was, @timeline, scope.table)
}

// Tells the agenda what has just happened to a version.
fn Writer.track(edit self, index: Size, scope: Scope) {
  proved require @agenda.is_up_to_date(scope)
  claim @agenda.is_up_to_date(scope) and @agenda.now == old @agenda.now
  claim index < @timeline.versions.size and index <= (old @agenda.versions).size
  claim @agenda.versions == agenda.with_version(
    old @agenda.versions,
    index,
    retracked(old @agenda.versions, index, @timeline.versions[index], @agenda.now, scope.table),
  )

  version = @timeline.versions[index]
  before = @agenda.versions.get(index)
  is_raised = before is some(was) and scope.table.is_cheaper(was.class, than: version.latest.class)
  tracked = Tracked {
    size: version.size,
    class: version.latest.class,
    since: version.latest.from,
    status: version.status(),
    uploaded: version.created,
    became_old: version.retired(),
    raised: if is_raised { @agenda.now } else { before?.raised },
  }

  if before != tracked { @agenda.update(index, tracked, scope) }
}
