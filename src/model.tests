// Compares whole bills with a slow model that lives through each day. The model is written from the
// spec's words and NOTES.md, and calls nothing of the library's.
import ./bill { Bill }
import ./history { Event, History, Object, Read }
import ./prices { StorageClass }
import ./samples { day, delete, gb, june, move, put, sample_table }

// From the most expensive to the cheapest.
table Class {
  hot
  cool
  archive
}

table Bytes | count: Int {
  empty     | 0
  tiny      | 1_000
  minimum   | 128_000
  large     | 400 * gb
}

table Wait | days: Int {
  no_time  | 0
  a_day    | 1
  ten_days | 10
  a_month  | 30
}

type Target = current | first | second
type Action = put(Bytes, Class) | move(Target, Class) | read(Target, Bool) | delete(Target)

data Script {
  keeps_versions: Bool,
  start: Start,
  first: (Bytes, Class),
  steps: List<(Wait, Action)>,
}

table Start   | day: Int {
  long_ago    | -170
  in_may      | -20
  at_midnight | 0
  in_june     | 9
}

data Stored { number: Int, size: Int, class: Class, days_in_class: Int = 0, is_old: Bool = false }

type World {
  keeps_versions: Bool,
  floor: Class,  // Any cheaper class is replaced by this one.
  today: Int,
  puts: Int = 0,
  stored: List<Stored> = [],
  events: List<Event> = [],
  billed: Map<(Class, Text), Int> = Map(),  // Storage is in byte-days.
  sent: Int = 0,
}

const price_table = sample_table()

fn terms(class: Class) -> read StorageClass { price_table.classes[Int(class)] }

fn World.is_june(self) -> Bool { 0 <= @today < 30 }

fn World.bill(edit self, class: Class, charge: Str, quantity: Int) {
  if @is_june() and quantity > 0 { @billed.get_or_insert((class, charge), 0) += quantity }
}

fn World.pass_a_day(edit self) {
  if @is_june() {
    for each in copy @stored {
      @bill(each.class, if each.is_old { "old_versions" } else { "storage" }, each.size)
      @bill(each.class, "padding", terms(each.class).minimum_bytes - each.size)
    }
  }

  for edit each in @stored { each.days_in_class += 1 }
  @today += 1
}

fn World.leave_class(edit self, leaving: Stored) {
  days_left = terms(leaving.class).minimum_days - leaving.days_in_class
  size = max(leaving.size, terms(leaving.class).minimum_bytes)
  @bill(leaving.class, "early_removal", days_left * size)
}

fn World.remove(edit self, index: Int, may_keep: Bool) {
  if may_keep and @keeps_versions {
    @stored[index].is_old = true
  } else {
    removed = @stored.remove(index)
    @leave_class(removed)
  }
}

fn Target.number(self) -> Int? {
  if self is :current { none } else { Int(self) }
}

fn World.find(self, target: Target) -> Int? {
  @stored.find_where(each => if target is :current {
    not each.is_old
  } else {
    each.number == Int(target)
  })
}

fn World.allowed(self, class: Class) -> Class {
  if Int(class) > Int(@floor) { @floor } else { class }
}

// An action on a version that isn't there is left out of the history.
fn World.act(edit self, action: Action) {
  match action {
    :put(bytes, class) => {
      if @find(:current) is some(index) { @remove(index, may_keep: true) }
      @puts += 1
      @stored.push(Stored { number: @puts, size: bytes.count, class: @allowed(class) })
      @bill(@allowed(class), "writes", 1)
      @events.push(put(@today, bytes.count, class.name))
    }
    :move(target, class) => {
      index = @find(target) else return
      @events.push(move(@today, class.name, target.number()))
      moved = @stored[index]
      to = @allowed(class)
      if to == moved.class { return }
      @leave_class(moved)
      @bill(to, "moves_in", 1)
      if Int(to) < Int(moved.class) { @bill(moved.class, "retrieval", moved.size) }
      @stored[index] = Stored { ..moved, class: to, days_in_class: 0 }
    }
    :read(target, internal) => {
      wanted = @stored[@find(target) else return]
      @events.push(:read(Read { at: day(@today), version: target.number(), count: 2, internal }))
      @bill(wanted.class, "reads", 2)
      @bill(wanted.class, "retrieval", 2 * wanted.size)
      if @is_june() and not internal { @sent += 2 * wanted.size }
    }
    :delete(target) => {
      index = @find(target) else return
      @events.push(delete(@today, target.number()))
      @bill(@stored[index].class, "deletes", 1)
      @remove(index, may_keep: target is :current)
    }
  }
}

fn live(script: Script, floor: Class) -> World {
  var world = World { keeps_versions: script.keeps_versions, floor, today: script.start.day }
  world.act(:put(script.first.0, script.first.1))
  for (wait, action) in script.steps {
    for _ in 0..wait.days { world.pass_a_day() }
    world.act(action)
  }

  while world.today < 30 { world.pass_a_day() }
  world
}

// Costs are counted in parts of a cent that are small enough for all of them to be whole.
const parts_per_cent: i128 = 30 * 1_000_000_000 * 100_000_000

fn cents(parts: i128) -> i128 { (parts + parts_per_cent / 2) / parts_per_cent }

fn cost(class: Class, charge: Str, quantity: i128) -> i128 {
  per_request = 30 * gb / 1_000
  match charge {
    "writes" => quantity * terms(class).per_1000_writes.units * per_request
    "reads" => quantity * terms(class).per_1000_reads.units * per_request
    "moves_in" => quantity * terms(class).per_1000_moves_in.units * per_request
    "deletes" => quantity * terms(class).per_1000_deletes.units * per_request
    "retrieval" => quantity * terms(class).per_gb_retrieved.units * 30
    else => quantity * terms(class).per_gb_month.units
  }
}

fn World.cost(self) -> i128 {
  var sum: i128 = 0
  for (class, charge), quantity in @billed { sum += cost(class, charge, quantity) }
  sum
}

// Returns each line's name and cents.
fn expected_lines(worlds: [World]) -> Map<Text, i128> {
  var parts = Map<Text, i128>()
  for world in worlds {
    for (class, charge), quantity in world.billed {
      parts.get_or_insert("{class.name} {charge}", 0) += cost(class, charge, quantity)
    }
  }

  var left = worlds.sum(world => world.sent)
  for tier in price_table.transfer.reversed() {
    above = left - tier.from_gb * gb
    if above <= 0 { continue }
    parts["transfer {tier.from_gb}"] = i128(above) * tier.per_gb.units * 30
    left -= above
  }

  Map.of_pairs(parts.map((name, exact) => (name, cents(exact))))
}

fn better_class(script: Script) -> Class? {
  real = live(script, :archive)
  var best: Class? = none, lowest = real.cost()
  for class in Class.all {
    was_below = real.billed.any(((used, _), _) => Int(used) > Int(class))
    other = live(script, class).cost()
    if was_below and other < lowest {
      best = class
      lowest = other
    }
  }

  best
}

test "a bill agrees with the model" (a: Script, b: Script) {
  scripts = [a, b]
  worlds = scripts.map(script => live(script, :archive))
  objects = List.filled_by(2, i => {
    Object { key: "{i}", keeps_versions: worlds[i].keeps_versions, events: worlds[i].events }
  })

  bill = Bill(price_table, History { objects }, june)

  var lines = Map<Text, i128>()
  for line in bill.lines {
    name = match line.item {
      :class(class, charge) => "{class} {charge.name}"
      :transfer(from_gb, _) => "transfer {from_gb}"
    }

    lines[name] = i128.parse("{line.amount.cents}")
  }

  expect lines == expected_lines(worlds) and lines.size == bill.lines.size
  for i, script in scripts {
    found = bill.costlier.first_where(each => each.key == "{i}")
    expect (found?.better_class else "none") == (better_class(script)?.name else "none")
  }
}
