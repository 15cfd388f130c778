// Compares whole bills with a slow model that lives through each day. The model is written from the
// spec's words and NOTES.md, and calls nothing of the library's.
import big { Nat }
import json
import time { YearMonth }
import ./bill { Bill }
import ./exact { Fraction }
import ./history { Delete, Event, History, Move, Object, Put, Read }
import ./json_report
import ./prices { Price, PriceTable, StorageClass, Tier }
import ./text_report

// Times are in microseconds from the start of the billed month.
const an_hour = 3_600_000_000
const a_day = 24 * an_hour

// A month's start is in days from the start of 1970.
table Month     | year: Int | number: Int | start: Int | days: Int {
  june          | 2026      | 6           | 20_605     | 30
  december      | 2026      | 12          | 20_788     | 31
  february      | 2100      | 2           | 47_513     | 28
  leap_february | 2028      | 2           | 21_215     | 29
  before_1970   | 1969      | 12          | -31        | 31
}

// Each class has any rent and any terms, so they come in any order, and may tie.
table Class {
  red
  green
  blue
}

table Rent | price: Price {
  low      | 0.002
  middle   | 0.01
  high     | 0.02
}

type Terms = easy | small_print | harsh

table Units | gb: Int       | hours: Int {
  round     | 1_000_000_000 | 720
  usual     | 1 << 30       | 730
}

data Setting { month: Month, units: Units, classes: [(Rent, Terms); 3] }

fn storage_class(class: Class, rent: Rent, terms: Terms) -> StorageClass {
  plain = StorageClass { name: class.name, per_gb_month: rent.price, per_1000_writes: 5 }
  match terms {
    :easy => StorageClass { ..plain, per_1000_reads: 0.4 }
    :small_print => StorageClass {
      ..plain,
      minimum_bytes: 128_000,
      minimum_days: 30,
      per_gb_retrieved: 0.01,
      per_1000_reads: 1,
      per_1000_moves_in: 10,
    }
    :harsh => StorageClass {
      ..plain,
      minimum_days: 180,
      per_gb_retrieved: 0.05,
      per_1000_writes: 6,
      per_1000_reads: 10,
      per_1000_moves_in: 50,
      per_1000_deletes: 20,
    }
  }
}

fn Setting.table(self) -> PriceTable {
  PriceTable {
    currency: "USD",
    bytes_per_gb: @units.gb,
    hours_per_month: @units.hours,
    classes: List.filled_by(3, i => storage_class(Class.all[i], @classes[i].0, @classes[i].1)),
    transfer: [
      Tier { from_gb: 0, per_gb: 0 },
      Tier { from_gb: 100, per_gb: 0.09 },
      Tier { from_gb: 1_000, per_gb: 0.05 },
    ],
  }
}

table Bytes | count: Int {
  large     | 400_000_000_000
  tiny      | 1_000
  minimum   | 128_000
  empty     | 0
}

table Wait      | micros: Int {
  no_time       | 0
  an_instant    | 1
  some_hours    | 7 * an_hour
  ten_days      | 10 * a_day
  nearly_thirty | 30 * a_day - 1
  thirty_days   | 30 * a_day
}

// When the first upload is, from the month's start or from its end.
table Start      | from_end: Bool | micros: Int {
  last_month     | false          | -20 * a_day
  long_ago       | false          | -170 * a_day
  instant_before | false          | -1
  first_instant  | false          | 0
  midway         | false          | 9 * a_day + an_hour
  last_instant   | true           | -1
}

// All but `current` give a number. `newest` is the newest version that's still stored.
type Target = current | first | second | newest
data Reading { is_part: Bool, is_repeated: Bool, internal: Bool }
type Action = put(Bytes, Class) | move(Target, Class) | read(Target, Reading) | delete(Target)

data Script {
  keeps_versions: Bool,
  start: Start,
  first: (Bytes, Class),
  steps: List<(Wait, Action)>,
}

data Stored {
  number: Int,
  size: Int,
  class: Class,
  time_in_class: Int = 0,
  is_old: Bool = false,
  may_come_back: Bool = true,
}

type World {
  table: PriceTable,
  month: Month,
  keeps_versions: Bool,
  floor: Class?,  // Any cheaper class is replaced by this one.
  now: Int,
  puts: Int = 0,
  stored: List<Stored> = [],
  events: List<Event> = [],
  billed: Map<(Class, Text), i128> = Map(),  // Storage is in byte-microseconds.
  sent: Int = 0,
  cost_to_date: i128 = 0,
}

fn World.terms(self, class: Class) -> read StorageClass { @table.classes[Int(class)] }

fn World.is_below(self, class: Class, other: Class) -> Bool {
  @terms(class).per_gb_month < @terms(other).per_gb_month
}

fn World.is_in_month(self) -> Bool { 0 <= @now.floor_div(a_day) < @month.days }

fn World.is_after_month(self) -> Bool { @now.floor_div(a_day) >= @month.days }

fn World.moment(self) -> Moment {
  Moment.checked_from_micros(@month.start * a_day + @now) else panic("a script is short")
}

fn World.bill(edit self, class: Class, charge: Str, quantity: i128) {
  if @is_after_month() or quantity <= 0 { return }
  @cost_to_date += cost(@table, class, charge, quantity)
  if @is_in_month() { @billed.get_or_insert((class, charge), 0) += quantity }
}

// Stops at each midnight, so that no piece of the time is in two months.
fn World.wait_until(edit self, end: Int) {
  while @now < end {
    piece = min(end - @now, a_day - @now.floor_mod(a_day))
    if not @is_after_month() {
      for each in copy @stored {
        charge = if each.is_old { "old_versions" } else { "storage" }
        @bill(each.class, charge, i128(each.size) * piece)
        @bill(each.class, "padding", i128(@terms(each.class).minimum_bytes - each.size) * piece)
      }
    }

    for edit each in @stored { each.time_in_class += piece }
    @now += piece
  }
}

fn World.leave_class(edit self, leaving: Stored) {
  time_left = @terms(leaving.class).minimum_days * a_day - leaving.time_in_class
  size = max(leaving.size, @terms(leaving.class).minimum_bytes)
  @bill(leaving.class, "early_removal", i128(time_left) * size)
}

fn World.remove(edit self, index: Int, may_keep: Bool) {
  if may_keep and @keeps_versions {
    @stored[index].is_old = true
  } else {
    removed = @stored.remove(index)
    @leave_class(removed)
  }
}

fn World.number(self, target: Target) -> Int? {
  match target {
    :current => none
    :first | :second => Int(target)
    :newest => @stored.last()?.number else @puts
  }
}

fn World.find(self, target: Target) -> Int? {
  wanted = @number(target) else return @stored.find_where(each => not each.is_old)
  @stored.find_where(each => each.number == wanted)
}

fn World.allowed(self, class: Class) -> Class {
  if @floor is some(floor) and @is_below(class, floor) { floor } else { class }
}

// An action on a version that isn't there is left out of the history, unless it's a plain delete.
fn World.act(edit self, action: Action) {
  at = @moment()
  match action {
    :put(bytes, class) => {
      if @find(:current) is some(index) { @remove(index, may_keep: true) }
      @puts += 1
      @stored.push(Stored { number: @puts, size: bytes.count, class: @allowed(class) })
      @bill(@allowed(class), "writes", 1)
      @events.push(:put(Put { at, bytes: bytes.count, class: class.name }))
    }
    :move(target, class) => {
      index = @find(target) else return
      @events.push(:move(Move { at, class: class.name, version: @number(target) }))
      moved = @stored[index]
      to = @allowed(class)
      if to == moved.class { return }
      @leave_class(moved)
      @bill(to, "moves_in", 1)
      if @is_below(moved.class, to) { @bill(moved.class, "retrieval", moved.size) }
      @stored[index] = Stored { ..moved, class: to, time_in_class: 0 }
    }
    :read(target, how) => {
      wanted = @stored[@find(target) else return]
      part: Int? = if how.is_part { wanted.size / 3 } else { none }
      count = if how.is_repeated { 7 } else { 1 }
      version = @number(target)
      @events.push(:read(Read { at, version, bytes: part, count, internal: how.internal }))
      for _ in 0..count {
        @bill(wanted.class, "reads", 1)
        @bill(wanted.class, "retrieval", part else wanted.size)
        if @is_in_month() and not how.internal { @sent += part else wanted.size }
      }
    }
    :delete(target) => {
      if target is not :current and @find(target) is none { return }
      @events.push(:delete(Delete { at, version: @number(target) }))
      if target is :current {
        for edit each in @stored { each.may_come_back = false }
      }

      index = @find(target) else return
      was_current = not @stored[index].is_old
      @bill(@stored[index].class, "deletes", 1)
      @remove(index, may_keep: target is :current)
      newest = @find(:newest) else return
      if was_current and @stored[newest].may_come_back { @stored[newest].is_old = false }
    }
  }
}

fn live(script: Script, setting: Setting, floor: Class?) -> World {
  end = setting.month.days * a_day
  var world = World {
    table: setting.table(),
    month: setting.month,
    keeps_versions: script.keeps_versions,
    floor,
    now: script.start.micros + if script.start.from_end { end } else { 0 },
  }

  world.act(:put(script.first.0, script.first.1))
  for (wait, action) in script.steps {
    world.wait_until(world.now + wait.micros)
    world.act(action)
  }

  world.wait_until(end)
  world
}

// Costs are counted in parts of a cent that are small enough for all of them to be whole. A price's
// last digit is worth one part for each byte-microsecond of a GB-month.
fn micros_per_month(table: PriceTable) -> i128 { table.hours_per_month * an_hour }

fn parts_per_cent(table: PriceTable) -> i128 {
  micros_per_month(table) * table.bytes_per_gb * 100_000_000
}

fn cost(table: PriceTable, class: Class, charge: Str, quantity: i128) -> i128 {
  terms = table.classes[Int(class)]
  per_request = micros_per_month(table) * table.bytes_per_gb / 1_000
  match charge {
    "writes" => quantity * terms.per_1000_writes.units * per_request
    "reads" => quantity * terms.per_1000_reads.units * per_request
    "moves_in" => quantity * terms.per_1000_moves_in.units * per_request
    "deletes" => quantity * terms.per_1000_deletes.units * per_request
    "retrieval" => quantity * terms.per_gb_retrieved.units * micros_per_month(table)
    else => quantity * terms.per_gb_month.units
  }
}

// Returns what one charge costs, or all of them.
fn World.cost(self, only: Str? = none) -> i128 {
  var sum: i128 = 0
  for (class, charge), quantity in @billed {
    if charge == (only else charge) { sum += cost(@table, class, charge, quantity) }
  }

  sum
}

// In the order of a bill.
const charges: List<Text> = [
  "storage",
  "old_versions",
  "padding",
  "early_removal",
  "writes",
  "reads",
  "moves_in",
  "deletes",
  "retrieval",
]

data ModelLine { name: Text, quantity: i128, cents: i128 }

fn rounded(take name: Text, quantity: i128, parts: i128, table: PriceTable) -> ModelLine {
  ModelLine { name, quantity, cents: (parts + parts_per_cent(table) / 2) / parts_per_cent(table) }
}

fn expected_lines(worlds: [World], table: PriceTable) -> List<ModelLine> {
  var lines = List<ModelLine>()
  for class in Class.all {
    for charge in charges {
      quantity = worlds.sum(world => world.billed.get((class, charge)) else 0)
      if quantity == 0 { continue }
      parts = cost(table, class, charge, quantity)
      lines.push(rounded("{class.name} {charge}", quantity, parts, table))
    }
  }

  var left = worlds.sum(world => world.sent), tiers = List<ModelLine>()
  for tier in table.transfer.reversed() {
    above = left - tier.from_gb * table.bytes_per_gb
    if above <= 0 { continue }
    parts = micros_per_month(table) * above * tier.per_gb.units
    tiers.push(rounded("transfer {tier.from_gb}", above, parts, table))
    left -= above
  }

  lines + tiers.reversed()
}

data Named {
  key: Text,
  used_classes: List<Text>,
  cost: i128,
  better_class: Text,
  better_cost: i128,
  extra: i128,
  cost_to_date: i128,
  better_cost_to_date: i128,
  causes: List<Text>,
}

fn expected_name(key: Str, script: Script, real: World, setting: Setting) -> Named? {
  var best: Named? = none
  for class in Class.all {
    below = Class.all.filter(used => {
      real.is_below(used, class) and real.billed.any(((billed, _), _) => billed == used)
    })

    if below.is_empty() { continue }
    other = live(script, setting, class)
    if other.cost() >= (best?.better_cost else real.cost()) { continue }
    best = Named {
      key,
      used_classes: below.map(used => "{used.name}"),
      cost: real.cost(),
      better_class: class.name,
      better_cost: other.cost(),
      extra: real.cost() - other.cost(),
      cost_to_date: real.cost_to_date,
      better_cost_to_date: other.cost_to_date,
      causes: charges.filter(charge => other.cost(charge) < real.cost(charge)),
    }
  }

  best
}

fn number(value: Nat) -> i128 { value.to_integer().to_i128() else panic("a script is small") }

fn in_parts(amount: Fraction, table: PriceTable) -> i128 {
  parts = amount.numerator.mul(big.Integer.from_i128(parts_per_cent(table) * 100).magnitude)
  division = parts.div_rem(amount.denominator) else panic("a denominator isn't zero")
  expect division.remainder.is_zero()
  number(division.quotient)
}

fn real_bill(worlds: [World], setting: Setting) -> Bill {
  objects = List.filled_by(worlds.size, i => {
    Object { key: "{i}", keeps_versions: worlds[i].keeps_versions, events: worlds[i].events }
  })

  month = YearMonth { year: setting.month.year, month: setting.month.number }
  Bill(setting.table(), History { objects }, month)
}

test "a bill agrees with the model" (setting: Setting, scripts: [Script; 3]) {
  expect_agreement(setting, scripts)
}

// Generated scripts seldom have several rollbacks in a row.
test "every short run of puts and deletes agrees with the model" {
  actions: List<Action> = [
    :put(:large, :green),
    :delete(:current),
    :delete(:second),
    :delete(:newest),
  ]
  script = Script {
    keeps_versions: true,
    start: :first_instant,
    first: (:tiny, :red),
    steps: List.filled_by(5, _ => (Wait.some_hours, each(actions))),
  }

  classes: [(Rent, Terms); 3] = [(:low, :harsh), (:middle, :small_print), (:high, :easy)]
  expect_agreement(Setting { month: :june, units: :round, classes }, [script])
}

fn expect_agreement(setting: Setting, scripts: [Script]) {
  table = setting.table()
  worlds = scripts.map(script => live(script, setting, none))
  bill = real_bill(worlds, setting)

  lines = expected_lines(worlds, table)
  expect number(bill.total.cents) == lines.sum(line => line.cents)
  expect lines == bill.lines.map(line => ModelLine {
    name: match line.item {
      :class(class, charge) => "{class} {charge.name}"
      :transfer(from_gb, _) => "transfer {from_gb}"
    },
    quantity: number(line.quantity),
    cents: number(line.amount.cents),
  })

  named = List
    .filled_by(scripts.size, i => i)
    .filter_map(i => expected_name("{i}", scripts[i], worlds[i], setting))
  expect named.sorted_by(each => -each.extra) == bill.costlier.map(found => Named {
    key: found.key,
    used_classes: found.used_classes,
    cost: in_parts(found.cost, table),
    better_class: found.better_class,
    better_cost: in_parts(found.better_cost, table),
    extra: in_parts(found.extra, table),
    cost_to_date: in_parts(found.cost_to_date, table),
    better_cost_to_date: in_parts(found.better_cost_to_date, table),
    causes: found.causes.map(cause => "{cause.name}"),
  })
}

test "both reports show the model's amounts, and their total" (setting: Setting, script: Script) {
  worlds = [live(script, setting, none)]
  bill = real_bill(worlds, setting)
  cents = expected_lines(worlds, setting.table()).map(line => line.cents)
  amounts = (cents + [cents.sum()]).map(each => "{each / 100}.{Int(each % 100).zero_pad(2)}")

  // The rows come after a title, a blank line and the headings, and end at the next blank line.
  rows = text_report.render(bill).lines()[3..].split_where(row => row.is_empty())[0]
  expect rows.map(row => "{row.words().last() else ""}") == amounts

  document = json.parse(json_report.render(bill))
  shown = document.at("lines").items().map(line => line.at("amount").text())
  expect shown + [document.at("total").text()] == amounts
}

test "a retried delete changes nothing on a bill" (
  setting: Setting,
  script: Script,
  between: List<(Wait, Action)>,
  later: List<(Wait, Action)>,
) {
  delete = (Wait.no_time, Action.delete(:current))
  earlier = script.steps + [delete] + between.filter(((_, action)) => action is not :put(_, _))
  once = live(Script { ..script, steps: earlier + later }, setting, none)
  twice = live(Script { ..script, steps: earlier + [delete] + later }, setting, none)
  expect twice.events.size == once.events.size + 1
  expect real_bill([twice], setting) == real_bill([once], setting)
}
