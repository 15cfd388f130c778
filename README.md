# Object Storage Bill

Cheap storage classes come with conditions that make a cloud bill hard to predict. This library takes
a storage division's price table and a customer's object histories, and prices one month. It works
out storage, small-object padding, early removal, old versions, requests, retrieval and tiered
transfer, and it applies the customer's lifecycle rules. It then itemizes the bill, and names the
objects that cost more in a cheaper class. A small command does the same from two JSON files.

## Calling the library
Make a project, and add the library to it. Write this folder's path in place of `THIS_FOLDER`. Any
scope will do in place of `acme`.

    stet new my-bills tool empty
    cd my-bills
    stet add THIS_FOLDER acme/storage_bill

Then save this program as src/main.stet:

```stet
// Calls the library directly: 1,000 GB leave a 90-day class after 15 days.
import acme/storage_bill { Bill, Delete, History, Object, PriceTable, Put, StorageClass, Tier }
import time

fn main() {
  table = PriceTable {
    currency: "USD",
    classes: [StorageClass { name: "archive", per_gb_month: 0.004, minimum_days: 90 }],
    transfer: [Tier { from_gb: 0, per_gb: 0.09 }],
  }

  month = time.YearMonth { year: 2026, month: 11 }
  start = month.first_day().start_of_day()
  backup = Object {
    key: "backup.tar",
    events: [
      :put(Put { at: start, bytes: 1_000 << 30, class: "archive" }),
      :delete(Delete { at: start + 24h * 15 }),
    ],
  }

  bill = Bill(table, History { objects: [backup] }, month)
  for line in bill.lines {
    if line.item is :class(_, charge) { Console.print("{charge.label}: {line.amount}") }
  }

  Console.print("total: {bill.total}")
}
```

`stet run` prints the bill. The early removal is for the 75 days that weren't served.

```text
storage: 1.97
early removal: 9.86
writes: 0.00
deletes: 0.00
total: 11.83
```

`Bill(table, history, month)` is the only call that you need. Its result has `first_day`, `last_day`,
`lines` and `total`, the named objects in `costlier`, and the rules' totals in `lifecycle`. It refuses
an invalid history by failing with a `BadBillingDay`, a `BadRule`, a `RepeatedKey` or a `BadEvent`.

You can also read the inputs with `PriceTable.from_json` and `History.from_json`, and write a bill with
`render_text` or `render_json`. [storage_bill.stet](storage_bill.stet) lists all that you can use.

## Running the command
In this folder, build the command, and give it a price table, a history and a month:

    stet build src/storage-bill/main.stet -o tmp/storage-bill
    tmp/storage-bill examples/prices.json examples/history.json --month 2026-11

```text
Storage bill for 2026-11, in USD

Class       Charge                        Quantity  Unit       Price            Amount
standard    storage                     595.583562  GB-months  0.023 each        13.70
standard    old versions                251.712329  GB-months  0.023 each         5.79
standard    writes                               1  requests   0.005 per 1,000    0.00
standard    deletes                              1  requests   0 per 1,000        0.00
infrequent  storage                       1.972605  GB-months  0.0125 each        0.02
infrequent  small-object padding          0.000119  GB-months  0.0125 each        0.00
infrequent  reads                              400  requests   0.001 per 1,000    0.00
infrequent  retrieval                   800.000000  GB         0.01 each          8.00
archive     storage                    4376.547945  GB-months  0.004 each        17.51
archive     early removal              2693.260274  GB-months  0.004 each        10.77
archive     moves in                             1  requests   0.02 per 1,000     0.00
archive     deletes                              1  requests   0 per 1,000        0.00
            transfer, 0 to 100 GB       100.000000  GB         0 each             0.00
            transfer, 100 to 10240 GB   700.000000  GB         0.09 each         63.00
Total                                                                           118.79

Objects that cost more in a cheaper class this month, apart from transfer

Object            In                 Cost      To date  Better in        Cost     To date  Because of
video/launch.mp4  infrequent   8.02505753   8.10027301  standard   0.04552986  0.18391295  reads, retrieval
logs/october.tar  archive     12.89400356  12.92627158  standard   8.51743562  8.54970363  early removal, moves in
icons/logo.svg    infrequent   0.00000150   0.00002367  standard   0.00000004  0.00000539  small-object padding
```

With `--json`, it prints the bill as JSON, with exact quantities, such as `"13 1/3"` byte-hours.

The command exits with 1 for an invalid table or history, 2 for a wrong command line or a file that
can't be read, and 3 if the bill couldn't be written.

In the text, a key or a rule's name is written as a JSON string, as in `"a "` or `"a\t"`, if it's empty,
begins with a double quote, begins or ends with a space, or has a character that could upset a
terminal, such as a control character. Those characters are always escaped. Letters that look alike,
or are invisible, can still only be told apart in the JSON.

## A price table
See [examples/prices.json](examples/prices.json). Prices have up to 10 decimal places.

| Field | Meaning |
|-|-|
| `currency` | The name to print on the bill. |
| `bytes_per_gb` | 1073741824 if it's left out. |
| `hours_per_month` | The hours in a GB-month, however long the month is. 730 if it's left out. |
| `classes` | Each has a `name` and a `per_gb_month`. These are 0 if they're left out: `minimum_bytes`, `minimum_days`, `per_gb_retrieved`, `per_1000_writes`, `per_1000_reads`, `per_1000_moves_in` and `per_1000_deletes`. |
| `transfer` | Tiers, each with a `from_gb` and a `per_gb`, rising from 0. A tier's price applies to the bytes inside it. |

## A history
See [examples/history.json](examples/history.json). Each object has a `key` and its `events`, oldest
first. Start from the upload, even if that was years ago, since minimum stays count from there. An
event has an `op`, and an RFC 3339 time in `at`.

| `op` | Other fields | What it does |
|-|-|-|
| `put` | `bytes`, `class` | Makes a new version. An object's versions are numbered from 1. |
| `move` | `class` | Moves a version to another class. |
| `read` | optionally `bytes`, `count`, `internal` | Reads a version, or `bytes` of it, `count` times. With `"internal": true`, it isn't transfer. |
| `delete` | | Deletes a version. |

A move, a read or a delete is about the current version, unless it gives a `version` number. If the
object has `"keeps_versions": true`, an overwrite or a delete with no number leaves an old version,
which is billed until a delete gives its number. Deleting the current version by its number is a
rollback: the newest one that's still stored becomes current, unless a delete with no number has come
since its upload. Repeating a delete with no number is free, and so is a delete by the number of a
version that's no longer stored. [NOTES.md](NOTES.md) has the finer rules.

**A put that's listed twice is billed as two uploads,** even at the same time. The second overwrites the
first, which can cost a whole minimum stay, or leave an old version. So take repeats out of your log.

## The billing day
Beside `objects`, a history may have `billing_day`, a whole number from 1 to 31. It's 1 if it's left
out. A month's bill starts at midnight UTC on that day, or on the month's last day if it has no such
day, and ends where the next month's starts. On this page, "the month" means those dates, for the
transfer tiers too. There's no bill if its last day would be after the year 9999.

| `billing_day` | Month | First day | Last day |
|-|-|-|-|
| 15 | 2026-11 | 2026-11-15 | 2026-12-14 |
| 31 | 2027-01 | 2027-01-31 | 2027-02-27 |
| 31 | 2027-02 | 2027-02-28 | 2027-03-30 |

A caller always gets both days. Unless the billing day is 1, the JSON has `first_day` and `last_day`
after `month`, and the text begins `Storage bill for 2026-11 (2026-11-15 to 2026-12-14), in USD`.

## Lifecycle rules
Beside `objects`, a history may have `lifecycle`, a list of rules that move and delete versions as
they age. A caller builds each as a `Rule`.

```json
"lifecycle": [
  {"name": "cool", "prefix": "logs/", "after_days": 30, "op": "move", "class": "infrequent"},
  {"name": "trim", "old": true, "keep_newest": 1, "after_days": 5, "op": "delete"}
]
```

| Field | Meaning |
|-|-|
| `name` | The name to print on the bill. Each rule needs its own. |
| `after_days` | How old a version has to be, in whole days of 24 hours. The current version's age counts from its upload, and an old one's from when it last became old. |
| `op` | `delete`, or `move` with a `class`. A move only goes to a lower storage price, and also waits `after_days` from the version's latest move to a higher one. |
| `prefix` | Optional: only keys that begin with exactly this. |
| `min_bytes` | Optional: only versions of at least this size, unpadded. |
| `old` | Optional: if it's true, only old versions. Otherwise, only the current one. |
| `keep_newest` | Optional, with `old`: only while at least this many newer old versions are stored. |
| `from`, `until` | Optional: it acts only from the first time, and before the second. |

A rule acts at the first moment that all its conditions hold, even after the object's last event. Its
action is an ordinary move or delete, with the usual charges, and deleting the current version is a
delete with no number. A later delete by the number of a version that a rule has removed is free, but
a read or a move of it refuses the history. [NOTES.md](NOTES.md) says how ties are settled.

**A new rule with no `from` acts on the past too,** as if it had always been there, so it can wipe out
storage that was really used. Give it the time when it began.

The bill lists every rule, in order, with its `name`, its `actions` in the month, the unpadded `bytes`
of the versions in those, and the cost of the `early_removal` that they were charged. That cost is
already in the lines. A caller gets these exactly, as an `Activity`. In JSON they're strings, in a
list `lifecycle`, and in text a table after the total. With no rules, neither report has them.

## Objects that cost more in a cheaper class
Each object's history is priced again with a more expensive class in place of every cheaper one, and
the object is named if that would have cost less in the billed month. **A class is tried only if its
storage price is above that of one that the object was billed for this month.** Of the classes that are
tried, the better class is the one that would have cost least, and the first in the table if several
tie. The largest extra cost is listed first.

Each object in `costlier` has a `cost`, a `better_cost` and their difference, `extra`, for the month.
Its `cost_to_date` and `better_cost_to_date` run from its first event to the end of that month, and
show whether the cheaper class has saved money over all. All of these leave out transfer, and the
JSON has the same names.

## Exact costs
An exact cost is a `Fraction`. Compare two with `==`, which goes by value, however each was worked out:

```stet
var saving = Fraction.zero()
for found in bill.costlier {
  if found.better_cost.add(found.extra) != found.cost { Log.line("it doesn't add up") }
  saving = saving.add(found.extra)
}

if saving == Fraction.zero() { Console.print("nothing could have been saved") }
```

There are also `checked_sub` and `is_less`. A step of a long sum takes no longer than the first few
do. `to_fixed(places)` and `to_money()` round a cost, and `mixed()` writes it exactly. Build one with
`Fraction(numerator, denominator)`, and take it apart with `lowest_terms()`. It can't be the key of a
Map or a Set, but its `lowest_terms()` can.

## Time and memory
The whole history is held in memory. Only the rules that match an object's key, sizes and classes, and
haven't ended, take time for each of its versions. So a thousand rules that all match an object with
many versions are slow. The command took this long:

| History | Time |
|-|-|
| A million objects with three events each, all of them named | about 14 seconds, in 1.5 GB |
| 200,000 objects with four actions each, under ten rules | about 4 seconds |
| One object with 100,000 versions, under ten rules | under 2 seconds |
| 5,000 objects with a year of nightly versions, and a rule for each of 1,000 prefixes | under 3 seconds |

## What's proved
A customer can rely on the following, for every price table, history and month.

**The bill follows the billing rules.**
- It has one line for each class and charge that was used, even a free one, and for each tier that was
  reached, and no other. Each has exactly the quantity that's due, at the table's price.
- Each amount is rounded to the nearest cent, and half a cent goes up. The total is their sum.
- An early removal is just the unserved part of the minimum stay, in the month when the stay ends.
- Transfer is split at the tiers' boundaries, with no byte lost or counted twice.
- The named objects are just those described above, each once, with exact costs, classes and causes.
- Everything on the bill goes by its dates, which are those of the billing day. With day 1, they're
  the calendar month.
- A history is refused just when its billing day or a lifecycle rule is invalid, a key is listed
  twice, an event couldn't have happened after the events and actions before it, or the bill would
  end after 9999. Only the last of those depends on the month.

**Nothing is billed twice, or changed afterward.**
- A version is in exactly one class from its upload to its deletion, and each of its bytes is billed
  once for just that time. An old version is billed until it's deleted by its number, or by a rule.
- At most one version is current. It's the newest that's stored, and no delete with no number has come
  since its upload.
- While the billing day stays the same, a month ends just where the next one starts, and nothing is
  billed in both. **Changing the day can put some days on two bills, or on none.**
- A cost to date is the sum of that history's costs in each month up to the billed one.
- An event after the end of a month changes none of that month's quantities, and nor does a rule whose
  `from` is after it. Either can still get the whole history refused.

**Lifecycle rules do just what they say.**
- A rule acts only when all its conditions hold. Once a moment's events and actions are over, no rule
  applies to any version.
- The lines, total and named objects are those of the history with the actions written out as events.
- Every rule is listed, in order, with exactly its actions in the month, their bytes and the cost of
  their early removals.

**A delete is safe to repeat,** if the repeat is in order.
- Under any lifecycle rules, repeating a delete by number at any later point changes no action and no
  quantity in any month, and doesn't get the history refused.
- With no lifecycle rules, the same goes for a delete by the number of any version that's gone, and for
  repeating a delete with no number, with no put in between.

**Leaving early costs no more than staying.** If an object's last event is a delete, making it earlier
in the same month never adds to a class's storage, old versions, padding and early removal, taken
together. With lifecycle rules it can cost more, since they may then act sooner.

The proofs start from a `PriceTable` and a `History`, and end at a `Bill`. They cover the calls that
return, so they don't rule out a panic, or running out of memory. They assume the claims of Stet's big
integers and calendar. The billing rules that they go by are written out in [src/spec](src/spec).

## What's only tested
- The billing rules are tested against this page and NOTES.md by a separate model, which lives through
  each day of generated histories, with generated tables, lifecycle rules and billing days. The dates,
  lines, named objects and rules' totals have to agree with it.
- Generated bills show that named objects with the same extra cost keep the history's order, that a
  repeated delete leaves the named objects as they were, and that one with no number changes nothing
  under lifecycle rules.
- Generated fractions show that a running total's denominator doesn't keep growing, and that
  `lowest_terms` and `mixed` go by value.
- The two reports are tested by examples, against the model's amounts, and with generated names.
- Reading JSON is tested by examples and with damaged input. Examples also show which event, rule or
  field a refusal reports, and why.
- The scripts in test/ try the command, its speed on large inputs, and calling the library from
  another project.

## What's checked at run time
The proofs rely on the rules for a price table, such as that its classes have different names and its
tiers rise from 0, and on the ranges of an event's numbers, such as that no size is negative.
`from_json` refuses input that breaks one, but **a caller who builds such a record gets a panic.**

Two more things are checked on every call. No version may be larger, or at a higher storage price,
than its object's events allow, since some lifecycle rules are set aside by those bounds. And the
common divisor that Stet finds for two denominators has to divide them. Given that, it's proved that
two exact costs are `==` just when they're the same amount, and that `add`, `checked_sub` and `is_less`
are exact.
