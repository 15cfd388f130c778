// Compares whole bills with a slow model that lives through each day. The model is written from the
// spec's words and NOTES.md, and calls nothing of the library's.
import big { Nat }
import json
import time { YearMonth }
import ./bill { Bill }
import ./exact { Fraction }
import ./history { Delete, Event, History, Move, Object, Put, Read }
import ./json_report
import ./lifecycle { Rule }
import ./prices { Price, PriceTable, StorageClass, Tier }
import ./text_report

// Times are in microseconds from the start of the billed month.
const an_hour = 3_600_000_000
const a_day = 24 * an_hour

// A billed month starts on its billing day, which `start` gives in days from the start of 1970.
table Month     | year: Int | number: Int | start: Int | days: Int | billing_day: Int {
  june          | 2026      | 6           | 20_605     | 30        | 1
  december      | 2026      | 12          | 20_788     | 31        | 1
  february      | 2100      | 2           | 47_513     | 28        | 1
  leap_february | 2028      | 2           | 21_215     | 29        | 1
  before_1970   | 1969      | 12          | -31        | 31        | 1
  second        | 2026      | 6           | 20_606     | 30        | 2
  new_year      | 1969      | 12          | -17        | 31        | 15
  into_short    | 2027      | 1           | 20_849     | 28        | 31
  from_short    | 2027      | 2           | 20_877     | 31        | 31
  from_leap_day | 2028      | 2           | 21_243     | 30        | 30
}

// Each class has any rent and any terms, so they come in any order, and may tie.
table Class {
  red
  green
  blue
}

table Rent | price: Price {
  low      | 0.002
  middle   | 0.01
  high     | 0.02
}

type Terms = easy | small_print | harsh

table Units | gb: Int       | hours: Int {
  round     | 1_000_000_000 | 720
  usual     | 1 << 30       | 730
}

data Setting { month: Month, units: Units, classes: [(Rent, Terms); 3] }

fn storage_class(class: Class, rent: Rent, terms: Terms) -> StorageClass {
  plain = StorageClass { name: class.name, per_gb_month: rent.price, per_1000_writes: 5 }
  match terms {
    :easy => StorageClass { ..plain, per_1000_reads: 0.4 }
    :small_print => StorageClass {
      ..plain,
      minimum_bytes: 128_000,
      minimum_days: 30,
      per_gb_retrieved: 0.01,
      per_1000_reads: 1,
      per_1000_moves_in: 10,
    }
    :harsh => StorageClass {
      ..plain,
      minimum_days: 180,
      per_gb_retrieved: 0.05,
      per_1000_writes: 6,
      per_1000_reads: 10,
      per_1000_moves_in: 50,
      per_1000_deletes: 20,
    }
  }
}

fn Setting.table(self) -> PriceTable {
  PriceTable {
    currency: "USD",
    bytes_per_gb: @units.gb,
    hours_per_month: @units.hours,
    classes: List.filled_by(3, i => storage_class(Class.all[i], @classes[i].0, @classes[i].1)),
    transfer: [
      Tier { from_gb: 0, per_gb: 0 },
      Tier { from_gb: 100, per_gb: 0.09 },
      Tier { from_gb: 1_000, per_gb: 0.05 },
    ],
  }
}

table Bytes | count: Int {
  large     | 400_000_000_000
  tiny      | 1_000
  minimum   | 128_000
  empty     | 0
}

table Wait      | micros: Int {
  no_time       | 0
  an_instant    | 1
  some_hours    | 7 * an_hour
  ten_days      | 10 * a_day
  nearly_thirty | 30 * a_day - 1
  thirty_days   | 30 * a_day
}

// When the first upload is, from the month's start or from its end.
table Start      | from_end: Bool | micros: Int {
  last_month     | false          | -20 * a_day
  long_ago       | false          | -170 * a_day
  instant_before | false          | -1
  first_instant  | false          | 0
  midway         | false          | 9 * a_day + an_hour
  last_instant   | true           | -1
}

// All but `current` give a number. `newest` is the newest version that's still stored.
type Target = current | first | second | newest
data Reading { is_part: Bool, is_repeated: Bool, internal: Bool }
type Action = put(Bytes, Class) | move(Target, Class) | read(Target, Reading) | delete(Target)

data Script {
  keeps_versions: Bool,
  start: Start,
  first: (Bytes, Class),
  steps: List<(Wait, Action)>,
}

table Days | count: Int {
  zero     | 0
  ten      | 10
  thirty   | 30
}

table Prefix | text: Str {
  all        | ""
  logs       | "logs/"
  one        | "logs/0"
}

type Kept = Int where 0 <= it <= 3

// A lifecycle rule. It deletes if there's no `to`, and is for old versions if it has a
// `keep_newest`.
data Policy {
  to: Class?,
  after: Days,
  keep_newest: Kept? = none,
  prefix: Prefix = :all,
  min_bytes: Bytes? = none,
  window: Window? = none,
}

type Window = from(Start) | until(Start) | between(Start, Wait)

data Stored {
  number: Int,
  size: Int,
  class: Class,
  real_class: Class,  // Where it would be with no floor, which is what the rules go by.
  time_in_class: Int = 0,
  age: Int = 0,
  time_as_old: Int = 0,
  time_since_raised: Int? = none,
  is_old: Bool = false,
  may_come_back: Bool = true,
}

data Acted { rule: Text, bytes: i128, early_removal: i128 }

type World {
  table: PriceTable,
  month: Month,
  keeps_versions: Bool,
  floor: Class?,  // Any cheaper class is replaced by this one.
  key: Text,
  lifecycle: List<Rule>,
  now: Int,
  puts: Int = 0,
  stored: List<Stored> = [],
  events: List<Event> = [],
  written_out: List<Event> = [],
  acted: List<Acted> = [],                   // In the billed month.
  billed: Map<(Class, Text), i128> = Map(),  // Storage is in byte-microseconds.
  sent: Int = 0,
  cost_to_date: i128 = 0,
}

fn World.terms(self, class: Class) -> read StorageClass { @table.classes[Int(class)] }

fn World.is_below(self, class: Class, other: Class) -> Bool {
  @terms(class).per_gb_month < @terms(other).per_gb_month
}

fn World.is_in_month(self) -> Bool { 0 <= @now.floor_div(a_day) < @month.days }

fn World.is_after_month(self) -> Bool { @now.floor_div(a_day) >= @month.days }

fn Month.moment(self, micros: Int) -> Moment {
  Moment.checked_from_micros(@start * a_day + micros) else panic("a script is short")
}

fn Start.micros_in(self, month: Month) -> Int {
  @micros + if @from_end { month.days * a_day } else { 0 }
}

fn World.moment(self) -> Moment { @month.moment(@now) }

fn World.bill(edit self, class: Class, charge: Str, quantity: i128) {
  if @is_after_month() or quantity <= 0 { return }
  @cost_to_date += cost(@table, class, charge, quantity)
  if @is_in_month() { @billed.get_or_insert((class, charge), 0) += quantity }
}

// Stops at each midnight, so that no piece of the time is in two months, and wherever a rule might
// begin to apply. The rules have their turn as each moment ends, so after its own events.
fn World.wait_until(edit self, end: Int) {
  while @now < end {
    @follow_rules()
    stops = @rule_waits().filter(wait => wait > 0) + [end - @now, a_day - @now.floor_mod(a_day)]
    piece = stops.min() else panic("there are stops")
    if not @is_after_month() {
      for each in copy @stored {
        charge = if each.is_old { "old_versions" } else { "storage" }
        @bill(each.class, charge, i128(each.size) * piece)
        @bill(each.class, "padding", i128(@terms(each.class).minimum_bytes - each.size) * piece)
      }
    }

    for edit each in @stored {
      each.time_in_class += piece
      each.age += piece
      each.time_as_old += piece
      each.time_since_raised = each.time_since_raised.map(micros => micros + piece)
    }

    @now += piece
  }
}

fn World.rule_waits(self) -> List<Int> {
  var waits = List<Int>()
  for rule in @lifecycle {
    if rule.from is some(from) { waits.push(from.micros() - @moment().micros()) }
    for each in @stored {
      for passed in [each.age, each.time_as_old, each.time_since_raised else each.age] {
        waits.push(rule.after_days * a_day - passed)
      }
    }
  }

  waits
}

fn destination(rule: Rule) -> Class? { Class.from_name(try rule.class) }

fn World.applies(self, rule: Rule, version: Stored) -> Bool {
  wait = rule.after_days * a_day
  if destination(rule) is some(to) {
    if not @is_below(to, version.real_class) { return false }
    if version.time_since_raised is some(passed) and passed < wait { return false }
  }

  @key.starts_with(rule.prefix)
    and version.size >= rule.min_bytes
    and version.is_old == rule.old
    and @stored.count(each => each.is_old and each.number > version.number) >= rule.keep_newest
    and not (rule.from is some(from) and @moment() < from)
    and not (rule.until is some(until) and @moment() >= until)
    and (if version.is_old { version.time_as_old } else { version.age }) >= wait
}

fn World.follow_rules(edit self) {
  for each in @stored.filter(version => not version.is_old) { @follow_rules_for(each) }
  for each in @stored.filter(version => version.is_old) { @follow_rules_for(each) }
  expect not @stored.any(each => @lifecycle.any(rule => @applies(rule, each)))
}

fn World.follow_rules_for(edit self, version: Stored) {
  applying = @lifecycle.filter(rule => @applies(rule, version))
  deletes = applying.filter(rule => rule.op is :delete)
  moves = applying
    .filter(rule => rule.op is :move)
    .sorted_by(rule => @terms(destination(rule) else panic("it's a move")).per_gb_month)
  [chosen, ..] = (deletes + moves) else return

  index = @stored.find(version) else panic("it's stored")
  at = @moment()
  charged = @cost("early_removal")
  given: Int? = if version.is_old { version.number } else { none }
  if destination(chosen) is some(to) {
    @written_out.push(:move(Move { at, class: to.name, version: given }))
    @move(index, to)
  } else {
    @written_out.push(:delete(Delete { at, version: given }))
    @delete(index, has_number: version.is_old)
  }

  early_removal = @cost("early_removal") - charged
  if @is_in_month() {
    @acted.push(Acted { rule: chosen.name, bytes: version.size, early_removal })
  }
}

fn World.leave_class(edit self, leaving: Stored) {
  time_left = @terms(leaving.class).minimum_days * a_day - leaving.time_in_class
  size = max(leaving.size, @terms(leaving.class).minimum_bytes)
  @bill(leaving.class, "early_removal", i128(time_left) * size)
}

fn World.remove(edit self, index: Int, may_keep: Bool) {
  if may_keep and @keeps_versions {
    @stored[index].is_old = true
    @stored[index].time_as_old = 0
  } else {
    removed = @stored.remove(index)
    @leave_class(removed)
  }
}

fn World.number(self, target: Target) -> Int? {
  match target {
    :current => none
    :first | :second => Int(target)
    :newest => @stored.last()?.number else @puts
  }
}

fn World.find(self, target: Target) -> Int? {
  wanted = @number(target) else return @stored.find_where(each => not each.is_old)
  @stored.find_where(each => each.number == wanted)
}

fn World.allowed(self, class: Class) -> Class {
  if @floor is some(floor) and @is_below(class, floor) { floor } else { class }
}

fn World.supply(edit self, event: Event) {
  @events.push(event)
  @written_out.push(event)
}

// An action on a version that isn't there is left out of the history, unless it's a plain delete or
// a delete of one that was uploaded.
fn World.act(edit self, action: Action) {
  at = @moment()
  match action {
    :put(bytes, class) => {
      if @find(:current) is some(index) { @remove(index, may_keep: true) }
      @puts += 1
      @stored.push(Stored {
        number: @puts,
        size: bytes.count,
        class: @allowed(class),
        real_class: class,
      })

      @bill(@allowed(class), "writes", 1)
      @supply(:put(Put { at, bytes: bytes.count, class: class.name }))
    }
    :move(target, class) => {
      index = @find(target) else return
      @supply(:move(Move { at, class: class.name, version: @number(target) }))
      @move(index, class)
    }
    :read(target, how) => {
      wanted = @stored[@find(target) else return]
      part: Int? = if how.is_part { wanted.size / 3 } else { none }
      count = if how.is_repeated { 7 } else { 1 }
      version = @number(target)
      @supply(:read(Read { at, version, bytes: part, count, internal: how.internal }))
      for _ in 0..count {
        @bill(wanted.class, "reads", 1)
        @bill(wanted.class, "retrieval", part else wanted.size)
        if @is_in_month() and not how.internal { @sent += part else wanted.size }
      }
    }
    :delete(target) => {
      event = Event.delete(Delete { at, version: @number(target) })
      if @number(target) is some(given) and @find(target) is none {
        if given <= @puts { @events.push(event) }
        return
      }

      @supply(event)
      @delete(@find(target), has_number: target is not :current)
    }
  }
}

fn World.move(edit self, index: Int, class: Class) {
  if @is_below(@stored[index].real_class, class) { @stored[index].time_since_raised = 0 }
  @stored[index].real_class = class
  moved = @stored[index]
  to = @allowed(class)
  if to == moved.class { return }
  @leave_class(moved)
  @bill(to, "moves_in", 1)
  if @is_below(moved.class, to) { @bill(moved.class, "retrieval", moved.size) }
  @stored[index] = Stored { ..moved, class: to, time_in_class: 0 }
}

fn World.delete(edit self, found: Int?, has_number: Bool) {
  if not has_number {
    for edit each in @stored { each.may_come_back = false }
  }

  index = found else return
  was_current = not @stored[index].is_old
  @bill(@stored[index].class, "deletes", 1)
  @remove(index, may_keep: not has_number)
  newest = @find(:newest) else return
  if was_current and @stored[newest].may_come_back { @stored[newest].is_old = false }
}

fn Policy.rule(self, name: Str, month: Month) -> Rule {
  rule = Rule {
    name,
    after_days: @after.count,
    op: if @to is none { :delete } else { :move },
    class: @to.map(to => Text(to.name)),
    prefix: @prefix.text,
    min_bytes: @min_bytes?.count else 0,
    old: @keep_newest is not none,
    keep_newest: @keep_newest else 0,
  }

  match @window else return rule {
    :from(start) => Rule { ..rule, from: month.moment(start.micros_in(month)) }
    :until(end) => Rule { ..rule, until: month.moment(end.micros_in(month)) }
    :between(start, length) => Rule {
      ..rule,
      from: month.moment(start.micros_in(month)),
      until: month.moment(start.micros_in(month) + length.micros + 1),
    }
  }
}

fn live(
  script: Script,
  setting: Setting,
  floor: Class?,
  policies: [Policy] = [],
  key: Str = "logs/0",
) -> World {
  end = setting.month.days * a_day
  var world = World {
    table: setting.table(),
    month: setting.month,
    keeps_versions: script.keeps_versions,
    floor,
    key,
    lifecycle: List.filled_by(policies.size, i => policies[i].rule("rule {i}", setting.month)),
    now: script.start.micros_in(setting.month),
  }

  world.act(:put(script.first.0, script.first.1))
  for (wait, action) in script.steps {
    world.wait_until(world.now + wait.micros)
    world.act(action)
  }

  world.wait_until(end)
  world
}

// Costs are counted in parts of a cent that are small enough for all of them to be whole. A price's
// last digit is worth one part for each byte-microsecond of a GB-month.
fn micros_per_month(table: PriceTable) -> i128 { table.hours_per_month * an_hour }

fn parts_per_cent(table: PriceTable) -> i128 {
  micros_per_month(table) * table.bytes_per_gb * 100_000_000
}

fn cost(table: PriceTable, class: Class, charge: Str, quantity: i128) -> i128 {
  terms = table.classes[Int(class)]
  per_request = micros_per_month(table) * table.bytes_per_gb / 1_000
  match charge {
    "writes" => quantity * terms.per_1000_writes.units * per_request
    "reads" => quantity * terms.per_1000_reads.units * per_request
    "moves_in" => quantity * terms.per_1000_moves_in.units * per_request
    "deletes" => quantity * terms.per_1000_deletes.units * per_request
    "retrieval" => quantity * terms.per_gb_retrieved.units * micros_per_month(table)
    else => quantity * terms.per_gb_month.units
  }
}

// Returns what one charge costs, or all of them.
fn World.cost(self, only: Str? = none) -> i128 {
  var sum: i128 = 0
  for (class, charge), quantity in @billed {
    if charge == (only else charge) { sum += cost(@table, class, charge, quantity) }
  }

  sum
}

// In the order of a bill.
const charges: List<Text> = [
  "storage",
  "old_versions",
  "padding",
  "early_removal",
  "writes",
  "reads",
  "moves_in",
  "deletes",
  "retrieval",
]

data ModelLine { name: Text, quantity: i128, cents: i128 }

fn rounded(take name: Text, quantity: i128, parts: i128, table: PriceTable) -> ModelLine {
  ModelLine { name, quantity, cents: (parts + parts_per_cent(table) / 2) / parts_per_cent(table) }
}

fn expected_lines(worlds: [World], table: PriceTable) -> List<ModelLine> {
  var lines = List<ModelLine>()
  for class in Class.all {
    for charge in charges {
      quantity = worlds.sum(world => world.billed.get((class, charge)) else 0)
      if quantity == 0 { continue }
      parts = cost(table, class, charge, quantity)
      lines.push(rounded("{class.name} {charge}", quantity, parts, table))
    }
  }

  var left = worlds.sum(world => world.sent), tiers = List<ModelLine>()
  for tier in table.transfer.reversed() {
    above = left - tier.from_gb * table.bytes_per_gb
    if above <= 0 { continue }
    parts = micros_per_month(table) * above * tier.per_gb.units
    tiers.push(rounded("transfer {tier.from_gb}", above, parts, table))
    left -= above
  }

  lines + tiers.reversed()
}

data Named {
  key: Text,
  used_classes: List<Text>,
  cost: i128,
  better_class: Text,
  better_cost: i128,
  extra: i128,
  cost_to_date: i128,
  better_cost_to_date: i128,
  causes: List<Text>,
}

fn expected_name(script: Script, real: World, setting: Setting, policies: [Policy]) -> Named? {
  var best: Named? = none
  for class in Class.all {
    below = Class.all.filter(used => {
      real.is_below(used, class) and real.billed.any(((billed, _), _) => billed == used)
    })

    if below.is_empty() { continue }
    other = live(script, setting, class, policies, real.key)
    if other.cost() >= (best?.better_cost else real.cost()) { continue }
    best = Named {
      key: real.key,
      used_classes: below.map(used => "{used.name}"),
      cost: real.cost(),
      better_class: class.name,
      better_cost: other.cost(),
      extra: real.cost() - other.cost(),
      cost_to_date: real.cost_to_date,
      better_cost_to_date: other.cost_to_date,
      causes: charges.filter(charge => other.cost(charge) < real.cost(charge)),
    }
  }

  best
}

fn number(value: Nat) -> i128 { value.to_integer().to_i128() else panic("a script is small") }

fn in_parts(amount: Fraction, table: PriceTable) -> i128 {
  (numerator, denominator) = amount.lowest_terms()
  parts = numerator.mul(big.Integer.from_i128(parts_per_cent(table) * 100).magnitude)
  division = parts.div_rem(denominator) else panic("a denominator isn't zero")
  expect division.remainder.is_zero()
  number(division.quotient)
}

fn real_bill(worlds: [World], setting: Setting) -> Bill {
  objects = worlds.map(world => {
    Object { key: world.key, keeps_versions: world.keeps_versions, events: world.events }
  })

  month = YearMonth { year: setting.month.year, month: setting.month.number }
  billing_day = setting.month.billing_day
  Bill(setting.table(), History { objects, lifecycle: worlds[0].lifecycle, billing_day }, month)
}

test "a bill agrees with the model" (setting: Setting, scripts: [Script; 3]) {
  expect_agreement(setting, scripts)
}

// Generated scripts seldom have several rollbacks in a row.
test "every short run of puts and deletes agrees with the model" {
  actions: List<Action> = [
    :put(:large, :green),
    :delete(:current),
    :delete(:second),
    :delete(:newest),
  ]
  script = Script {
    keeps_versions: true,
    start: :first_instant,
    first: (:tiny, :red),
    steps: List.filled_by(5, _ => (Wait.some_hours, each(actions))),
  }

  expect_agreement(three_prices, [script])
}

const three_prices = Setting {
  month: :june,
  units: :round,
  classes: [(:low, :harsh), (:middle, :small_print), (:high, :easy)],
}

test "a bill with rules agrees with the model" (
  setting: Setting,
  scripts: [Script; 2],
  policies: [Policy; 4],
) {
  expect_agreement(setting, scripts, policies)
}

// Generated rules seldom meet a rollback, a move back up or a change in what's kept, in the month.
test "every short run under a busy set of rules agrees with the model" {
  actions: List<Action> = [
    :put(:large, :blue),
    :put(:tiny, :blue),
    :move(:first, :blue),
    :delete(:second),
    :delete(:newest),
  ]
  waits: List<Wait> = [:ten_days, :ten_days, :no_time, :ten_days]
  script = Script {
    keeps_versions: true,
    start: :last_month,
    first: (:minimum, :blue),
    steps: waits.map(wait => (wait, each(actions))),
  }

  expect_agreement(
    three_prices,
    [script],
    [
      Policy { to: :green, after: :ten },
      Policy { to: none, after: :thirty },
      Policy { to: :red, after: :ten, keep_newest: 1 },
      Policy { to: none, after: :ten, keep_newest: 0, min_bytes: :large },
      Policy { to: none, after: :zero, keep_newest: 3 },
    ],
  )
}

test "a bill with rules is that of the history with their actions written out" (
  setting: Setting,
  script: Script,
  policies: [Policy; 4],
) {
  world = live(script, setting, none, policies)
  bill = real_bill([world], setting)
  written = real_bill([World { ..world, events: world.written_out, lifecycle: [] }], setting)
  expect (bill.lines, bill.total, bill.costlier) == (written.lines, written.total, written.costlier)
}

test "neither events nor a rule from the end of the month change its bill" (
  setting: Setting,
  script: Script,
  policies: [Policy; 3],
  late: Policy,
) {
  world = live(script, setting, none, policies)
  end = setting.month.moment(setting.month.days * a_day)
  changed = World {
    ..world,
    events: world.events.filter(event => event.at() < end),
    lifecycle: [Rule { ..late.rule("late", setting.month), from: end, until: none }]
      + world.lifecycle,
  }

  bill = real_bill([world], setting)
  other = real_bill([changed], setting)
  expect (bill.lines, bill.costlier) == (other.lines, other.costlier)
  expect bill.lifecycle == other.lifecycle[1..] and other.lifecycle[0].actions == 0
}

fn expect_agreement(setting: Setting, scripts: [Script], policies: [Policy] = []) {
  table = setting.table()
  worlds = List.filled_by(scripts.size, i => live(scripts[i], setting, none, policies, "logs/{i}"))
  bill = real_bill(worlds, setting)
  expect bill.first_day.day_number() == setting.month.start
  expect bill.last_day.day_number() == setting.month.start + setting.month.days - 1

  lines = expected_lines(worlds, table)
  expect number(bill.total.cents) == lines.sum(line => line.cents)
  expect lines == bill.lines.map(line => ModelLine {
    name: match line.item {
      :class(class, charge) => "{class} {charge.name}"
      :transfer(from_gb, _) => "transfer {from_gb}"
    },
    quantity: number(line.quantity),
    cents: number(line.amount.cents),
  })

  named = List
    .filled_by(scripts.size, i => i)
    .filter_map(i => expected_name(scripts[i], worlds[i], setting, policies))
  expect named.sorted_by(each => -each.extra) == bill.costlier.map(found => Named {
    key: found.key,
    used_classes: found.used_classes,
    cost: in_parts(found.cost, table),
    better_class: found.better_class,
    better_cost: in_parts(found.better_cost, table),
    extra: in_parts(found.extra, table),
    cost_to_date: in_parts(found.cost_to_date, table),
    better_cost_to_date: in_parts(found.better_cost_to_date, table),
    causes: found.causes.map(cause => "{cause.name}"),
  })

  expect bill.lifecycle.map(rule => rule.name) == worlds[0].lifecycle.map(rule => rule.name)
  for rule in bill.lifecycle {
    acted = worlds.flat_map(world => world.acted.filter(each => each.rule == rule.name))
    expect rule.actions == acted.size and number(rule.bytes) == acted.sum(each => each.bytes)
    expect in_parts(rule.early_removal, table) == acted.sum(each => each.early_removal)
  }
}

test "both reports show the model's amounts, and their total" (setting: Setting, script: Script) {
  worlds = [live(script, setting, none)]
  bill = real_bill(worlds, setting)
  cents = expected_lines(worlds, setting.table()).map(line => line.cents)
  amounts = (cents + [cents.sum()]).map(each => "{each / 100}.{Int(each % 100).zero_pad(2)}")

  // The rows come after a title, a blank line and the headings, and end at the next blank line.
  rows = text_report.render(bill).lines()[3..].split_where(row => row.is_empty())[0]
  expect rows.map(row => "{row.words().last() else ""}") == amounts

  document = json.parse(json_report.render(bill))
  shown = document.at("lines").items().map(line => line.at("amount").text())
  expect shown + [document.at("total").text()] == amounts
}

test "a retried delete changes nothing on a bill" (
  setting: Setting,
  script: Script,
  between: List<(Wait, Action)>,
  later: List<(Wait, Action)>,
  drawn: [Policy; 3],
) {
  policies = drawn[..each(0, 3)]
  delete = (Wait.no_time, Action.delete(:current))
  earlier = script.steps + [delete] + between.filter(((_, action)) => action is not :put(_, _))
  once = live(Script { ..script, steps: earlier + later }, setting, none, policies)
  twice = live(Script { ..script, steps: earlier + [delete] + later }, setting, none, policies)
  expect twice.events.size == once.events.size + 1
  expect real_bill([twice], setting) == real_bill([once], setting)
}

test "repeating a delete by number, at any later point, changes nothing on a bill" (
  setting: Setting,
  script: Script,
  later: [(Wait, Action); 3],
  drawn: [Policy; 3],
) {
  delete = (Wait.no_time, Action.delete(each(Target.first, :newest)))
  steps = script.steps + [delete]
  policies = drawn[..each(0, 3)]
  count = live(Script { ..script, steps }, setting, none, policies).events.size
  world = live(Script { ..script, steps: steps + later }, setting, none, policies)
  :delete(first) = world.events[count - 1] else panic("its version has been uploaded")

  bill = real_bill([world], setting)
  for place in count..=world.events.size {
    earliest = world.events[place - 1].at()
    latest = world.events.get(place)?.at() else (earliest + 24h * 20)
    for at in [earliest, earliest + (latest - earliest) / 2, latest] {
      var events = copy world.events
      events.insert(place, :delete(Delete { ..first, at }))
      expect real_bill([World { ..world, events }], setting) == bill
    }
  }
}
