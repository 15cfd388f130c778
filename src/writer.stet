// Writes out the lifecycle rules' actions on an object, as ordinary events among its own.
import ./agenda { Action, Agenda, Scope, Tracked }
import ./history { Delete, Event, Move, Object }
import ./lifecycle { Rule }
import ./prices { PriceTable }
import ./timeline { BadEvent, Mistake, Timeline }

// An action that was taken. The rule is given by its position, and the version is as it was before.
pub data Deed { rule: Size, at: Moment, version: Tracked, ends_stay: Bool }

pub data WrittenOut { object: Object, deeds: List<Deed> }

type Writer {
  timeline: Timeline,
  agenda: Agenda,
  events: List<Event> = [],
  deeds: List<Deed> = [],
  removed: Set<Int> = Set(),  // The numbers of the versions that a rule has removed.
}

// The rules have to be valid.
pub fn write_out(object: Object, lifecycle: [Rule], table: PriceTable) -> WrittenOut {
  scope = Scope { key: object.key, keeps_versions: object.keeps_versions, lifecycle, table }
  var writer = Writer {
    timeline: Timeline(object.keeps_versions),
    agenda: Agenda(object.events.count(event => event is :put(_))),
  }

  for index, event in object.events {
    {
      if index > 0 and event.at() < object.events[index - 1].at() { fail Mistake.out_of_order }
      writer.act_until(event.at(), scope)
      if not writer.is_already_done(event) { writer.write(event, scope) }
    } catch mistake {
      fail BadEvent { key: object.key, number: index + 1, mistake }
    }
  }

  writer.act_until(none, scope)
  WrittenOut { object: Object { ..object, events: take writer.events }, deeds: take writer.deeds }
}

fn Writer.is_already_done(self, event: Event) -> Bool {
  event is :delete(delete) and delete.version is some(number) and @removed.has(number)
}

fn Writer.act_until(edit self, limit: Moment?, scope: Scope) {
  while @agenda.next(limit, scope) is some(action) { @act(action, scope) }
}

fn Writer.act(edit self, action: Action, scope: Scope) {
  number = action.version + 1
  event: Event = if scope.lifecycle[action.rule].class is some(class) {
    :move(Move { at: action.at, class, version: number })
  } else {
    :delete(Delete { at: action.at, version: if action.is_on_old { number } else { none } })
  }

  version = @agenda.versions[action.version]
  @write(event, scope) catch _ { panic("a rule acts only on a version that's there") }
  is_removed = @agenda.versions[action.version].status is :deleted
  if is_removed { @removed.add(number) }
  ends_stay = is_removed or event is :move(_)
  @deeds.push(Deed { rule: action.rule, at: action.at, version, ends_stay })
}

fn Writer.write(edit self, event: Event, scope: Scope) {
  subject: Size? = if event.version() is some(number) {
    Size.of(number - 1)
  } else {
    @timeline.current()
  }

  @timeline.apply(event, scope.table)
  @events.push(event)

  // An event can change only the version that it's about, and the one that it makes current.
  if subject is some(index) { @track(index, scope) }
  if @timeline.current() is some(index) and index != subject { @track(index, scope) }
}

// Tells the agenda what has just happened to a version.
fn Writer.track(edit self, index: Size, scope: Scope) {
  version = @timeline.versions[index]
  before = @agenda.versions.get(index)
  is_raised = before is some(was) and scope.table.is_cheaper(was.class, than: version.latest.class)
  tracked = Tracked {
    size: version.size,
    class: version.latest.class,
    since: version.latest.from,
    status: version.status(),
    uploaded: version.created,
    became_old: version.retired(),
    raised: if is_raised { @agenda.now } else { before?.raised },
  }

  if before != tracked { @agenda.update(index, tracked, scope) }
}
