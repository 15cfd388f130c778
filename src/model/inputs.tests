// The inputs that the model's tests draw: a month and its prices, a script of what's done to an
// object, and lifecycle rules. Each has few values, so that they often meet at an edge.
import ../lifecycle { Rule }
import ../prices { Price, PriceTable, StorageClass, Tier }

// Times are in microseconds from the start of the billed month.
pub const an_hour = 3_600_000_000
pub const a_day = 24 * an_hour

// A billed month starts on its billing day, which `start` gives in days from the start of 1970.
pub table Month | year: Int | number: Int | start: Int | days: Int | billing_day: Int {
  june          | 2026      | 6           | 20_605     | 30        | 1
  december      | 2026      | 12          | 20_788     | 31        | 1
  february      | 2100      | 2           | 47_513     | 28        | 1
  leap_february | 2028      | 2           | 21_215     | 29        | 1
  before_1970   | 1969      | 12          | -31        | 31        | 1
  second        | 2026      | 6           | 20_606     | 30        | 2
  new_year      | 1969      | 12          | -17        | 31        | 15
  into_short    | 2027      | 1           | 20_849     | 28        | 31
  from_short    | 2027      | 2           | 20_877     | 31        | 31
  from_leap_day | 2028      | 2           | 21_243     | 30        | 30
}

pub fn Month.moment(self, micros: Int) -> Moment {
  Moment.checked_from_micros(@start * a_day + micros) else panic("a script is short")
}

// Each class has any rent and any terms, so they come in any order, and may tie.
pub table Class {
  red
  green
  blue
}

pub table Rent | price: Price {
  low          | 0.002
  middle       | 0.01
  high         | 0.02
}

pub type Terms = easy | small_print | harsh

pub table Units | gb: Int       | hours: Int {
  round         | 1_000_000_000 | 720
  usual         | 1 << 30       | 730
}

pub data Setting { month: Month, units: Units, classes: [(Rent, Terms); 3] }

pub const three_prices = Setting {
  month: :june,
  units: :round,
  classes: [(:low, :harsh), (:middle, :small_print), (:high, :easy)],
}

fn storage_class(class: Class, rent: Rent, terms: Terms) -> StorageClass {
  plain = StorageClass { name: class.name, per_gb_month: rent.price, per_1000_writes: 5 }
  match terms {
    :easy => StorageClass { ..plain, per_1000_reads: 0.4 }
    :small_print => StorageClass {
      ..plain,
      minimum_bytes: 128_000,
      minimum_days: 30,
      per_gb_retrieved: 0.01,
      per_1000_reads: 1,
      per_1000_moves_in: 10,
    }
    :harsh => StorageClass {
      ..plain,
      minimum_days: 180,
      per_gb_retrieved: 0.05,
      per_1000_writes: 6,
      per_1000_reads: 10,
      per_1000_moves_in: 50,
      per_1000_deletes: 20,
    }
  }
}

pub fn Setting.table(self) -> PriceTable {
  PriceTable {
    currency: "USD",
    bytes_per_gb: @units.gb,
    hours_per_month: @units.hours,
    classes: List.filled_by(3, i => storage_class(Class.all[i], @classes[i].0, @classes[i].1)),
    transfer: [
      Tier { from_gb: 0, per_gb: 0 },
      Tier { from_gb: 100, per_gb: 0.09 },
      Tier { from_gb: 1_000, per_gb: 0.05 },
    ],
  }
}

pub table Bytes | count: Int {
  large         | 400_000_000_000
  tiny          | 1_000
  minimum       | 128_000
  empty         | 0
}

pub table Wait  | micros: Int {
  no_time       | 0
  an_instant    | 1
  some_hours    | 7 * an_hour
  ten_days      | 10 * a_day
  nearly_thirty | 30 * a_day - 1
  thirty_days   | 30 * a_day
}

// When the first upload is, from the month's start or from its end.
pub table Start  | from_end: Bool | micros: Int {
  last_month     | false          | -20 * a_day
  long_ago       | false          | -170 * a_day
  instant_before | false          | -1
  first_instant  | false          | 0
  midway         | false          | 9 * a_day + an_hour
  last_instant   | true           | -1
}

pub fn Start.micros_in(self, month: Month) -> Int {
  @micros + if @from_end { month.days * a_day } else { 0 }
}

// All but `current` give a number. `newest` is the newest version that's still stored.
pub type Target = current | first | second | newest
pub data Reading { is_part: Bool, is_repeated: Bool, internal: Bool }
pub type Action = put(Bytes, Class) | move(Target, Class) | read(Target, Reading) | delete(Target)

pub data Script {
  keeps_versions: Bool,
  start: Start,
  first: (Bytes, Class),
  steps: List<(Wait, Action)>,
}

pub table Days | count: Int {
  zero         | 0
  ten          | 10
  thirty       | 30
}

pub table Prefix | text: Str {
  all            | ""
  logs           | "logs/"
  one            | "logs/0"
}

pub type Kept = Int where 0 <= it <= 3

// A lifecycle rule. It deletes if there's no `to`, and is for old versions if it has a
// `keep_newest`.
pub data Policy {
  to: Class?,
  after: Days,
  keep_newest: Kept? = none,
  prefix: Prefix = :all,
  min_bytes: Bytes? = none,
  window: Window? = none,
}

pub type Window = from(Start) | until(Start) | between(Start, Wait)

pub fn Policy.rule(self, name: Str, month: Month) -> Rule {
  rule = Rule {
    name,
    after_days: @after.count,
    op: if @to is none { :delete } else { :move },
    class: @to.map(to => Text(to.name)),
    prefix: @prefix.text,
    min_bytes: @min_bytes?.count else 0,
    old: @keep_newest is not none,
    keep_newest: @keep_newest else 0,
  }

  match @window else return rule {
    :from(start) => Rule { ..rule, from: month.moment(start.micros_in(month)) }
    :until(end) => Rule { ..rule, until: month.moment(end.micros_in(month)) }
    :between(start, length) => Rule {
      ..rule,
      from: month.moment(start.micros_in(month)),
      until: month.moment(start.micros_in(month) + length.micros + 1),
    }
  }
}
