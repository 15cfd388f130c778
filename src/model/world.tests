// A slow model of one object, which lives through each day of its history. It's written from the
// words of SPEC.md, README.md and NOTES.md, and calls nothing of the library's.
import ../history { Delete, Event, Move, Put, Read }
import ../lifecycle { Rule }
import ../prices { PriceTable, StorageClass }
import ./costs { cost }
import ./inputs { Action, Class, Month, Policy, Script, Setting, Target, a_day }

pub data Stored {
  number: Int,
  size: Int,
  class: Class,
  real_class: Class,  // Where it would be with no floor, which is what the rules go by.
  time_in_class: Int = 0,
  age: Int = 0,
  time_as_old: Int = 0,
  time_since_raised: Int? = none,
  is_old: Bool = false,
  may_come_back: Bool = true,
}

pub data Acted { rule: Text, bytes: i128, early_removal: i128 }

pub data World {
  table: PriceTable,
  month: Month,
  keeps_versions: Bool,
  floor: Class?,  // Any cheaper class is replaced by this one.
  key: Text,
  lifecycle: List<Rule>,
  now: Int,
  puts: Int = 0,
  stored: List<Stored> = [],
  events: List<Event> = [],
  written_out: List<Event> = [],
  acted: List<Acted> = [],                   // In the billed month.
  billed: Map<(Class, Text), i128> = Map(),  // Storage is in byte-microseconds.
  sent: Int = 0,
  cost_to_date: i128 = 0,
}

fn World.terms(self, class: Class) -> read StorageClass { @table.classes[Int(class)] }

pub fn World.is_below(self, class: Class, other: Class) -> Bool {
  @terms(class).per_gb_month < @terms(other).per_gb_month
}

fn World.is_in_month(self) -> Bool { 0 <= @now.floor_div(a_day) < @month.days }

fn World.is_after_month(self) -> Bool { @now.floor_div(a_day) >= @month.days }

fn World.moment(self) -> Moment { @month.moment(@now) }

fn World.bill(edit self, class: Class, charge: Str, quantity: i128) {
  if @is_after_month() or quantity <= 0 { return }
  @cost_to_date += cost(@table, class, charge, quantity)
  if @is_in_month() { @billed.get_or_insert((class, charge), 0) += quantity }
}

// Returns what one charge costs, or all of them.
pub fn World.cost(self, only: Str? = none) -> i128 {
  var sum: i128 = 0
  for (class, charge), quantity in @billed {
    if charge == (only else charge) { sum += cost(@table, class, charge, quantity) }
  }

  sum
}

// Stops at each midnight, so that no piece of the time is in two months, and wherever a rule might
// begin to apply. The rules have their turn as each moment ends, so after its own events.
fn World.wait_until(edit self, end: Int) {
  while @now < end {
    @follow_rules()
    stops = @rule_waits().filter(wait => wait > 0) + [end - @now, a_day - @now.floor_mod(a_day)]
    piece = stops.min() else panic("there are stops")
    if not @is_after_month() {
      for each in copy @stored {
        charge = if each.is_old { "old_versions" } else { "storage" }
        @bill(each.class, charge, i128(each.size) * piece)
        @bill(each.class, "padding", i128(@terms(each.class).minimum_bytes - each.size) * piece)
      }
    }

    for edit each in @stored {
      each.time_in_class += piece
      each.age += piece
      each.time_as_old += piece
      each.time_since_raised = each.time_since_raised.map(micros => micros + piece)
    }

    @now += piece
  }
}

fn World.rule_waits(self) -> List<Int> {
  var waits = List<Int>()
  for rule in @lifecycle {
    if rule.from is some(from) { waits.push(from.micros() - @moment().micros()) }
    for each in @stored {
      for passed in [each.age, each.time_as_old, each.time_since_raised else each.age] {
        waits.push(rule.after_days * a_day - passed)
      }
    }
  }

  waits
}

fn destination(rule: Rule) -> Class? { Class.from_name(try rule.class) }

fn World.applies(self, rule: Rule, version: Stored) -> Bool {
  wait = rule.after_days * a_day
  if destination(rule) is some(to) {
    if not @is_below(to, version.real_class) { return false }
    if version.time_since_raised is some(passed) and passed < wait { return false }
  }

  @key.starts_with(rule.prefix)
    and version.size >= rule.min_bytes
    and version.is_old == rule.old
    and @stored.count(each => each.is_old and each.number > version.number) >= rule.keep_newest
    and not (rule.from is some(from) and @moment() < from)
    and not (rule.until is some(until) and @moment() >= until)
    and (if version.is_old { version.time_as_old } else { version.age }) >= wait
}

fn World.follow_rules(edit self) {
  for each in @stored.filter(version => not version.is_old) { @follow_rules_for(each) }
  for each in @stored.filter(version => version.is_old) { @follow_rules_for(each) }
  expect not @stored.any(each => @lifecycle.any(rule => @applies(rule, each)))
}

fn World.follow_rules_for(edit self, version: Stored) {
  applying = @lifecycle.filter(rule => @applies(rule, version))
  deletes = applying.filter(rule => rule.op is :delete)
  moves = applying
    .filter(rule => rule.op is :move)
    .sorted_by(rule => @terms(destination(rule) else panic("it's a move")).per_gb_month)
  [chosen, ..] = (deletes + moves) else return

  index = @stored.find(version) else panic("it's stored")
  at = @moment()
  charged = @cost("early_removal")
  given: Int? = if version.is_old { version.number } else { none }
  if destination(chosen) is some(to) {
    @written_out.push(:move(Move { at, class: to.name, version: given }))
    @move(index, to)
  } else {
    @written_out.push(:delete(Delete { at, version: given }))
    @delete(index, has_number: version.is_old)
  }

  early_removal = @cost("early_removal") - charged
  if @is_in_month() {
    @acted.push(Acted { rule: chosen.name, bytes: version.size, early_removal })
  }
}

fn World.leave_class(edit self, leaving: Stored) {
  time_left = @terms(leaving.class).minimum_days * a_day - leaving.time_in_class
  size = max(leaving.size, @terms(leaving.class).minimum_bytes)
  @bill(leaving.class, "early_removal", i128(time_left) * size)
}

fn World.remove(edit self, index: Int, may_keep: Bool) {
  if may_keep and @keeps_versions {
    @stored[index].is_old = true
    @stored[index].time_as_old = 0
  } else {
    removed = @stored.remove(index)
    @leave_class(removed)
  }
}

fn World.number(self, target: Target) -> Int? {
  match target {
    :current => none
    :first | :second => Int(target)
    :newest => @stored.last()?.number else @puts
  }
}

fn World.find(self, target: Target) -> Int? {
  wanted = @number(target) else return @stored.find_where(each => not each.is_old)
  @stored.find_where(each => each.number == wanted)
}

fn World.allowed(self, class: Class) -> Class {
  if @floor is some(floor) and @is_below(class, floor) { floor } else { class }
}

fn World.supply(edit self, event: Event) {
  @events.push(event)
  @written_out.push(event)
}

// An action on a version that isn't there is left out of the history, unless it's a plain delete or
// a delete of one that was uploaded.
fn World.act(edit self, action: Action) {
  at = @moment()
  match action {
    :put(bytes, class) => {
      if @find(:current) is some(index) { @remove(index, may_keep: true) }
      @puts += 1
      @stored.push(Stored {
        number: @puts,
        size: bytes.count,
        class: @allowed(class),
        real_class: class,
      })

      @bill(@allowed(class), "writes", 1)
      @supply(:put(Put { at, bytes: bytes.count, class: class.name }))
    }
    :move(target, class) => {
      index = @find(target) else return
      @supply(:move(Move { at, class: class.name, version: @number(target) }))
      @move(index, class)
    }
    :read(target, how) => {
      wanted = @stored[@find(target) else return]
      part: Int? = if how.is_part { wanted.size / 3 } else { none }
      count = if how.is_repeated { 7 } else { 1 }
      version = @number(target)
      @supply(:read(Read { at, version, bytes: part, count, internal: how.internal }))
      for _ in 0..count {
        @bill(wanted.class, "reads", 1)
        @bill(wanted.class, "retrieval", part else wanted.size)
        if @is_in_month() and not how.internal { @sent += part else wanted.size }
      }
    }
    :delete(target) => {
      event = Event.delete(Delete { at, version: @number(target) })
      if @number(target) is some(given) and @find(target) is none {
        if given <= @puts { @events.push(event) }
        return
      }

      @supply(event)
      @delete(@find(target), has_number: target is not :current)
    }
  }
}

fn World.move(edit self, index: Int, class: Class) {
  if @is_below(@stored[index].real_class, class) { @stored[index].time_since_raised = 0 }
  @stored[index].real_class = class
  moved = @stored[index]
  to = @allowed(class)
  if to == moved.class { return }
  @leave_class(moved)
  @bill(to, "moves_in", 1)
  if @is_below(moved.class, to) { @bill(moved.class, "retrieval", moved.size) }
  @stored[index] = Stored { ..moved, class: to, time_in_class: 0 }
}

fn World.delete(edit self, found: Int?, has_number: Bool) {
  if not has_number {
    for edit each in @stored { each.may_come_back = false }
  }

  index = found else return
  was_current = not @stored[index].is_old
  @bill(@stored[index].class, "deletes", 1)
  @remove(index, may_keep: not has_number)
  newest = @find(:newest) else return
  if was_current and @stored[newest].may_come_back { @stored[newest].is_old = false }
}

// Lives through a script, and on to the end of the billed month.
pub fn live(
  script: Script,
  setting: Setting,
  floor: Class?,
  policies: [Policy] = [],
  key: Str = "logs/0",
) -> World {
  end = setting.month.days * a_day
  var world = World {
    table: setting.table(),
    month: setting.month,
    keeps_versions: script.keeps_versions,
    floor,
    key,
    lifecycle: List.filled_by(policies.size, i => policies[i].rule("rule {i}", setting.month)),
    now: script.start.micros_in(setting.month),
  }

  world.act(:put(script.first.0, script.first.1))
  for (wait, action) in script.steps {
    world.wait_until(world.now + wait.micros)
    world.act(action)
  }

  world.wait_until(end)
  world
}
