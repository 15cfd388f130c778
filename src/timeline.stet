// Replays an object's events, to find the versions that it had and the requests that it took.
part proofs/timeline

import ./history { Delete, Event, Move, Object, Put, Read, VersionNumber }
import ./prices { ClassId, Count, Positive, PriceTable }
import ./spec/billing { Held }
import ./spec/meters { Meter }
import ./versions { Period, Status, Stay, Version, overlap }

pub type Request =
  | write(class: ClassId)
  | move(from: ClassId, to: ClassId, bytes: Count)
  | read(class: ClassId, count: Positive, bytes_each: Count, is_internal: Bool)
  | delete(class: ClassId)

pub type Timeline {
  pub readonly keeps_versions: Bool,
  pub readonly versions: List<Version> = [],
  pub readonly requests: List<(Moment, Request)> = [],

  // The positions of the versions, oldest first. A rollback takes deleted ones off the end, so that
  // no later rollback has to search through them again.
  stack: List<Size> = [],

  // How many versions were uploaded before the latest plain delete. They can't be current again.
  pub readonly hidden: Size = 0,
}
  claim @keeps_versions or every version in @versions { version.retired() is none }

pub fn Timeline.new(keeps_versions: Bool) -> Timeline { Timeline { keeps_versions } }

// Why an event can't have happened.
pub type Mistake =
  | out_of_order
  | unknown_class(Text)
  | no_current_version
  | no_such_version(VersionNumber)
  | deleted_version(VersionNumber)
  | read_too_large(size: Count)

pub Mistake is Shown {
  fn text(self) -> Text {
    match self {
      :out_of_order => "it's earlier than the event before it"
      :unknown_class(name) => "the price table has no class \"{name}\""
      :no_current_version => "the object has no current version"
      :no_such_version(number) => "version {number} hasn't been put"
      :deleted_version(number) => "version {number} has been deleted"
      :read_too_large(size) => "it reads more than the version's {size} bytes"
    }
  }
}

// Events are numbered from 1.
pub data BadEvent { key: Text, number: Int, mistake: Mistake }

pub BadEvent is Shown {
  fn text(self) -> Text { "object \"{@key}\", event {@number}: {@mistake}" }
}

// Whether, in any period, its stays and requests add up to what the billing rules say is due for
// the object.
pub spec fn Timeline.is_of(self, object: Object, table: PriceTable) -> Bool {
  every period: Period {
    every meter: Meter {
      meter.of_timeline(self, table, period) == billing.due(meter, object, table, period)
    }
  }
}

pub fn replay(object: Object, table: PriceTable) -> Timeline {
  // It accepts just what could have happened.
  claim succeeds == billing.is_possible(object.events, object.keeps_versions, table)
  claim if succeeds { result.is_of(object, table) }

  var timeline = Timeline(object.keeps_versions)
  for index in 0..object.events.size {
    // The timeline has kept up with the events so far.
    invariant timeline.follows(object.events[..index], table)
    invariant index == 0 or timeline.is_settled(object.events[index - 1].at())

    // Its stays and requests add up to what's due for them.
    invariant is_billed_as(timeline, object.events[..index], table)

    spec before = timeline
    with_event(object, index, event => timeline.apply(event, table))
    proof one_more_event(before, timeline, object.events[..index + 1], table)
  }

  timeline
}

// Gives one of the object's events to `apply`, if it's in order. A failure says which event it was.
pub fn with_event(object: Object, index: Size, apply: fn(Event) fails Mistake) fails BadEvent {
  event = object.events[index]
  {
    if index > 0 and event.at() < object.events[index - 1].at() { fail Mistake.out_of_order }
    apply(event)
  } catch mistake {
    fail BadEvent { key: object.key, number: index + 1, mistake }
  }
}

pub fn Timeline.apply(edit self, event: Event, table: PriceTable) {
  proved require @is_settled(event.at()), @is_consistent()

  // It accepts the event and changes the versions as the billing rules do.
  claim succeeds == billing.can_happen(event, (old self).held(), table)
  claim if succeeds { is_result_of(event, old self, self, table) }

  // It loses no version, and changes none that it has no reason to.
  claim keeps_uploads(old self, self)
  claim if succeeds { changes_only_subject(event, old self, self) }
  claim if succeeds and @keeps_versions { deletes_only_by_number(event, old self, self) }

  // It's ready for the next event.
  claim if succeeds { @is_settled(event.at()) and @is_consistent() }

  proof current_is_subject(self, event)
  match event {
    :put(put) => @put(put, table)
    :move(move) => @move(move, table)
    :read(read) => @read(read)
    :delete(Delete { at, version: none }) => @delete_current(at)
    :delete(Delete { at, version: some(number) }) => @delete_by_number(number, at)
  }
}

// It holds and hides the versions that the billing rules do, and has the event's stays and
// requests.
pub spec fn is_result_of(event: Event, was: Timeline, now: Timeline, table: PriceTable) -> Bool {
  now.held() == billing.after(event, was.held(), was.hidden, was.keeps_versions, table)
    and now.hidden == (if billing.is_plain_delete(event) { now.versions.size } else { was.hidden })
    and has_stays_of(event, was, now)
    and has_requests_of(event, was, now, table)
}

// No version is forgotten, or changes its size or the time of its upload.
pub spec fn keeps_uploads(was: Timeline, now: Timeline) -> Bool {
  now.keeps_versions == was.keeps_versions
    and now.versions.size >= was.versions.size
    and every i, before in was.versions {
      now.versions[i].size == before.size and now.versions[i].created == before.created
    }
}

// Only the version that the event is about changes, and one that it makes current.
pub spec fn changes_only_subject(event: Event, was: Timeline, now: Timeline) -> Bool {
  now.versions.size >= was.versions.size and every i, before in was.versions {
    now.versions[i] == before or was.subject(event) == i or now.current() == i
  }
}

// Nothing ends a version but the first delete that gives its number.
pub spec fn deletes_only_by_number(event: Event, was: Timeline, now: Timeline) -> Bool {
  now.versions.size >= was.versions.size and every i, before in was.versions {
    now.versions[i].deleted()
      == if event is :delete(delete) and delete.version == i + 1 {
        some(before.deleted() else delete.at)
      } else {
        before.deleted()
      }
  }
}

fn Timeline.put(edit self, put: Put, table: PriceTable) {
  class = class_named(table, put.class)
  if @current() is some(index) { @displace(index, put.at) }
  @stack.push(@versions.size)
  @versions.push(Version.new(put.bytes, class, put.at))
  @requests.push((put.at, :write(class)))
}

fn Timeline.move(edit self, move: Move, table: PriceTable) {
  to = class_named(table, move.class)
  index = @find_stored(move.version)
  from = @versions[index].latest.class
  if to == from { return }  // It mustn't restart the minimum stay.
  @versions[index].move_to(to, move.at)
  @requests.push((move.at, :move(from, to, @versions[index].size)))
}

fn Timeline.read(edit self, read: Read) {
  version = @versions[@find_stored(read.version)]
  bytes = read.bytes else version.size
  if bytes > version.size { fail Mistake.read_too_large(version.size) }
  @requests.push((read.at, :read(version.latest.class, read.count, bytes, read.internal)))
}

// Clients retry deletes, so one that finds nothing current is free.
fn Timeline.delete_current(edit self, at: Moment) {
  if @versions.is_empty() { fail Mistake.no_current_version }
  if @current() is some(index) {
    @displace(index, at)
    @requests.push((at, :delete(@versions[index].latest.class)))
  }

  @hidden = @versions.size
}

// If the version is gone, the delete is free, whatever removed it.
fn Timeline.delete_by_number(edit self, number: VersionNumber, at: Moment) {
  proved require @is_consistent()

  index = @find_uploaded(number)
  if @versions[index].is_deleted() { return }
  @versions[index].delete(at)
  @requests.push((at, :delete(@versions[index].latest.class)))
  if @current() == index { @roll_back(at) }
}

fn class_named(table: PriceTable, name: Str) -> ClassId {
  table.find_class(name) else fail Mistake.unknown_class(name)
}

pub fn Timeline.current(self) -> Size? {
  newest = try @stack.last()
  if newest >= @hidden { newest } else { none }
}

// Returns the position of the version that an event is about, or that a put overwrites.
pub fn Timeline.subject(self, event: Event) -> Size? {
  if event.version() is some(number) { Size.of(number - 1) } else { @current() }
}

// Finds the version to take the place of a current one that has just been deleted by its number.
fn Timeline.roll_back(edit self, at: Moment) {
  proved require @is_stacked(),
    every version in @versions { as_held(version).status is not :current }
  claim @held() == billing.rolled_back((old self).held(), @hidden)
  claim @is_consistent()
  claim @versions.size == (old @versions).size
  claim every i, was in old @versions { @versions[i] == was or is_comeback(was, @versions[i], at) }

  while @stack.last() is some(index) and @versions[index].is_deleted() {
    invariant @is_stacked()

    _ = @stack.pop()
  }

  if @current() is some(index) { @versions[index].bring_back(at) }
}

// Returns the position of the version with that number, even if it has been deleted.
fn Timeline.find_uploaded(self, number: VersionNumber) -> Size {
  if number > @versions.size { fail Mistake.no_such_version(number) }
  number - 1
}

// Returns the position of the version that a read or a move is about, which has to exist still.
fn Timeline.find_stored(self, version: VersionNumber?) -> Size {
  number = version else return @current() else fail Mistake.no_current_version
  index = @find_uploaded(number)
  if @versions[index].is_deleted() { fail Mistake.deleted_version(number) }
  index
}

// Does to the current version what an overwrite or a plain delete does.
fn Timeline.displace(edit self, index: Size, at: Moment) {
  if @keeps_versions { @versions[index].retire(at) } else { @versions[index].delete(at) }
}
