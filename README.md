# Object Storage Bill

A library that prices a month of stored objects across storage classes, and a small command that
drives it. From a price table and a customer's object histories, it works out storage, small-object
padding, early removal, old versions, requests, retrieval and tiered transfer. It applies the
customer's lifecycle rules, itemizes the bill, and names the objects that cost more in a cheaper class.

## The command
    stet build src/storage-bill/main.stet -o tmp/storage-bill
    tmp/storage-bill examples/prices.json examples/history.json --month 2026-11

```text
Storage bill for 2026-11, in USD

Class       Charge                        Quantity  Unit       Price            Amount
standard    storage                     595.583562  GB-months  0.023 each        13.70
standard    old versions                251.712329  GB-months  0.023 each         5.79
standard    writes                               1  requests   0.005 per 1,000    0.00
standard    deletes                              1  requests   0 per 1,000        0.00
infrequent  storage                       1.972605  GB-months  0.0125 each        0.02
infrequent  small-object padding          0.000119  GB-months  0.0125 each        0.00
infrequent  reads                              400  requests   0.001 per 1,000    0.00
infrequent  retrieval                   800.000000  GB         0.01 each          8.00
archive     storage                    4376.547945  GB-months  0.004 each        17.51
archive     early removal              2693.260274  GB-months  0.004 each        10.77
archive     moves in                             1  requests   0.02 per 1,000     0.00
archive     deletes                              1  requests   0 per 1,000        0.00
            transfer, 0 to 100 GB       100.000000  GB         0 each             0.00
            transfer, 100 to 10240 GB   700.000000  GB         0.09 each         63.00
Total                                                                           118.79

Objects that cost more in a cheaper class this month, apart from transfer

Object            In                 Cost      To date  Better in        Cost     To date  Because of
video/launch.mp4  infrequent   8.02505753   8.10027301  standard   0.04552986  0.18391295  reads, retrieval
logs/october.tar  archive     12.89400356  12.92627158  standard   8.51743562  8.54970363  early removal, moves in
icons/logo.svg    infrequent   0.00000150   0.00002367  standard   0.00000004  0.00000539  small-object padding
```

An object is named on the billed month alone. Each "To date" is the same cost from the object's first
event to the end of that month, and shows whether the cheaper class has saved money over all.

A key or a rule's name is written as a JSON string, as in `"a "` or `"a\t"`, if it's empty, begins with
a double quote, begins or ends with a space, or has a character that could upset a terminal, such as a
control character. Those characters are always escaped. Letters that look alike, or are invisible, can
still only be told apart in the JSON.

`--json` prints the bill as JSON, with exact quantities, such as `"13 1/3"` byte-hours. The command
exits with 1 for an invalid table or history, 2 for a wrong command line or a file that can't be
read, and 3 if the bill couldn't be written. It holds the history in memory: a million objects with
three events each, all of them named, took about 14 seconds and 1.5 GB. With ten lifecycle rules,
200,000 objects with four actions each took about 4 seconds, and one with 100,000 versions under 2.
Only the rules that match an object's key, sizes and classes, and haven't ended, take time for each of its
versions. With a rule for each of 1,000 prefixes, 5,000 objects with a year of nightly versions took
under 3 seconds.

## The library
In your own project, run `stet add THIS_FOLDER acme/storage_bill`, with any scope in place of `acme`,
and write `import acme/storage_bill`. [storage_bill.stet](storage_bill.stet) lists what you can use,
and [examples/demo.stet](examples/demo.stet) is a whole program that calls it.

The one call is `Bill(table, history, month)`. The result has `first_day`, `last_day`, `lines`,
`total`, `costlier` and `lifecycle`. An invalid history fails with a `BadBillingDay`, a `BadRule`, a
`RepeatedKey` or a `BadEvent`. Build the inputs as records, or read them with `PriceTable.from_json`
and `History.from_json`. `render_text` and `render_json` write a bill out. Each object in `costlier`
has an exact `cost` and `better_cost` for the month, and a `cost_to_date` and `better_cost_to_date`.
The JSON has the same names.

An exact cost is a `Fraction`. Compare two with `==`, which goes by value, however each was worked out:

```stet
var saving = Fraction.zero()
for found in bill.costlier {
  if found.better_cost.add(found.extra) != found.cost { Log.line("it doesn't add up") }
  saving = saving.add(found.extra)
}

if saving == Fraction.zero() { Console.print("nothing could have been saved") }
```

There are also `checked_sub` and `is_less`. A step of a long sum takes no longer than the first few
do. `to_fixed(places)` and `to_money()` round a cost, and `mixed()` writes it exactly. Build one with
`Fraction(numerator, denominator)`, and take it apart with `lowest_terms()`. It can't be the key of a
Map or a Set, but its `lowest_terms()` can.

## A price table
See [examples/prices.json](examples/prices.json). Prices have up to 10 decimal places.

| Field | Meaning |
|-|-|
| `currency` | The name to print on the bill. |
| `bytes_per_gb` | 1073741824 if it's left out. |
| `hours_per_month` | The hours in a GB-month. 730 if it's left out. |
| `classes` | Each has a `name` and a `per_gb_month`. These are 0 if they're left out: `minimum_bytes`, `minimum_days`, `per_gb_retrieved`, `per_1000_writes`, `per_1000_reads`, `per_1000_moves_in` and `per_1000_deletes`. |
| `transfer` | Tiers, each with a `from_gb` and a `per_gb`, rising from 0. A tier's price applies to the bytes inside it. |

## A history
See [examples/history.json](examples/history.json). Each object has a `key` and its `events`, oldest
first. Start from the upload, even if that was years ago, since minimum stays count from there. An
event has an `op`, and an RFC 3339 time in `at`.

| `op` | Other fields | What it does |
|-|-|-|
| `put` | `bytes`, `class` | Makes a new version. An object's versions are numbered from 1. |
| `move` | `class` | Moves a version to another class. |
| `read` | optionally `bytes`, `count`, `internal` | Reads a version, or `bytes` of it, `count` times. With `"internal": true`, it isn't transfer. |
| `delete` | | Deletes a version. |

A move, a read or a delete is about the current version, unless it gives a `version` number. If the
object has `"keeps_versions": true`, an overwrite or a delete with no number leaves an old version,
which is billed until a delete gives its number. Deleting the current version by its number is a
rollback: the newest one that's still stored becomes current, unless a delete with no number has come
since its upload. Repeating a delete with no number is free, and so is a delete by the number of a
version that's no longer stored. [NOTES.md](NOTES.md) has the finer rules.

**A put that's listed twice is billed as two uploads,** even at the same time. The second overwrites the
first, which can cost a whole minimum stay, or leave an old version. So take repeats out of your log.

## The billing day
Beside `objects`, a history may have `billing_day`, a whole number from 1 to 31. It's 1 if it's left
out. A month's bill starts at midnight UTC on that day, or on the month's last day if it has no such
day, and ends where the next month's starts. On this page, "the month" means those dates, for the
transfer tiers too. There's no bill if its last day would be after the year 9999.

| `billing_day` | Month | First day | Last day |
|-|-|-|-|
| 15 | 2026-11 | 2026-11-15 | 2026-12-14 |
| 31 | 2027-01 | 2027-01-31 | 2027-02-27 |
| 31 | 2027-02 | 2027-02-28 | 2027-03-30 |

A caller always gets both days. Unless the billing day is 1, the JSON has `first_day` and `last_day`
after `month`, and the text begins `Storage bill for 2026-11 (2026-11-15 to 2026-12-14), in USD`.

## Lifecycle rules
Beside `objects`, a history may have `lifecycle`, a list of rules that move and delete versions as
they age. A caller builds each as a `Rule`.

```json
"lifecycle": [
  {"name": "cool", "prefix": "logs/", "after_days": 30, "op": "move", "class": "infrequent"},
  {"name": "trim", "old": true, "keep_newest": 1, "after_days": 5, "op": "delete"}
]
```

| Field | Meaning |
|-|-|
| `name` | The name to print on the bill. Each rule needs its own. |
| `after_days` | How old a version has to be, in whole days of 24 hours. The current version's age counts from its upload, and an old one's from when it last became old. |
| `op` | `delete`, or `move` with a `class`. A move only goes to a lower storage price, and also waits `after_days` from the version's latest move to a higher one. |
| `prefix` | Optional: only keys that begin with exactly this. |
| `min_bytes` | Optional: only versions of at least this size, unpadded. |
| `old` | Optional: if it's true, only old versions. Otherwise, only the current one. |
| `keep_newest` | Optional, with `old`: only while at least this many newer old versions are stored. |
| `from`, `until` | Optional: it acts only from the first time, and before the second. |

A rule acts at the first moment that all its conditions hold, even after the object's last event. Its
action is an ordinary move or delete, with the usual charges, and deleting the current version is a
delete with no number. A later delete by the number of a version that a rule has removed is free, but
a read or a move of it refuses the history. [NOTES.md](NOTES.md) says how ties are settled.

**A new rule with no `from` acts on the past too,** as if it had always been there, so it can wipe out
storage that was really used. Give it the time when it began.

The bill lists every rule, in order, with its `name`, its `actions` in the month, the unpadded `bytes`
of the versions in those, and the cost of the `early_removal` that they were charged. That cost is
already in the lines. A caller gets these exactly, as an `Activity`. In JSON they're strings, in a
list `lifecycle`, and in text a table after the total. With no rules, neither report has them.

## What's proved, and what's tested
The billing rules are written out a second time, in a form that only claims use. src/spec/billing.stet says
what an object's events use, src/spec/invoice.stet what the lines are, and src/spec/comparison.stet which
objects are named. src/spec/schedule.stet says when a lifecycle rule acts, and src/spec/expansion.stet what a
history is with those actions written out. `Bill.new` is proved to follow them.

**Proved of a bill,** for every price table, history and month:
- A history is refused just when its billing day or a lifecycle rule is invalid, a key is listed
  twice, an event couldn't have happened after the events and actions before it, or the bill would
  end after 9999. Only the last of those depends on the month.
- The bill's first and last days are those of the billing day. Its lines, named objects and rules'
  totals all go by those days, from midnight UTC on the first to the end of the last.
- The lines, total and named objects are those of the history with the rules' actions written out as
  events. The rest of this list is about that written-out history. With no rules, it's the one that
  was supplied.
- Every lifecycle rule is listed, in order, with exactly its actions in the month, their bytes and the
  cost of their early removals.
- The bill has one line for each class and charge that was used, and for each tier that was reached,
  and no other. Its quantity is exactly what the rules give for the events, and its price is the
  table's. That covers storage, old versions, padding, early removal, requests and retrieval, and
  which version a rollback brings back.
- An early removal is just the unserved part of the minimum stay, in the month when the stay ends.
- A month's transfer is split at the tiers' boundaries, with no byte lost or counted twice.
- Each line's amount is its quantity at its price, to the nearest cent, and half a cent goes up. The
  total is the sum of the lines.
- An object is named, once, just when it would have cost less this month with a more expensive class
  in place of every cheaper one in its history. A class is tried only if its storage price is above
  that of one that the object was billed for this month.
- Of the classes that are tried, the better class is the one that would have cost least this month,
  and the first in the table if several tie. The largest extra cost is listed first.
- A named object's costs, extra cost, classes and causes are exactly those of two histories: the real
  one, and the one with the better class. So are its costs to date, from its first event to the end
  of the month.
- While the billing day stays the same, a month ends just where the next one starts. With day 1, it's
  the calendar month. Changing the day can put some days on two bills, or on none.
- A version is in exactly one class at each moment from its upload to its deletion, and in none at
  other times.

**Proved of the billing rules themselves,** in src/spec/harms.stet, in case one of them is wrong. These are
about a history whose actions are already written out, or that has no lifecycle rules:
- Over all the classes, an object's storage and old versions come to each version's size times its
  time from upload to deletion, in any period. A retained version is deleted only by its number.
- At most one version of an object is current. It's the newest that's stored, and no delete with no
  number has come since its upload.
- Repeating a delete with no number, with no put in between, changes none of an object's quantities
  in any month. Nor does a delete by the number of a version that's gone. If either is in order, it
  doesn't get the history refused.
- An object's quantities for two months in a row add up to those for the whole time, so nothing is
  billed in both.
- A cost to date is the sum of that history's costs in each month up to the billed one.
- An event after the end of a month changes none of that month's quantities.
- If an object's last event is a delete, making it earlier in the same month never adds to a class's
  storage, old versions, padding and early removal, taken together. With lifecycle rules it can cost
  more, since they may then act sooner.

**Proved with any lifecycle rules,** in src/spec/lifecycle_harms.stet:
- Each event that's billed was supplied, or is the action of a rule whose conditions all held then.
- Once a moment's events and actions are over, no rule applies to any version.
- An event after the end of a month changes none of that month's quantities.
- A rule changes none of an object's quantities in a month that ends by its `from`, wherever it's
  listed. Like a later event, it can still get the whole history refused.
- If an object's history is accepted, it still is with a delete by number repeated at any later point,
  in order. The rules take the same actions, and its quantities are the same in every month.

**Proved of exact costs,** in src/exact.stet: two are `==` just when they're the same amount, and `add`,
`checked_sub` and `is_less` are exact. That the common divisor that Stet finds for two denominators
does divide them is checked on every call.

**Where the proofs stop.** They start from a `PriceTable` and a `History`, and end at a `Bill`. They
cover the calls that return, so they don't rule out a panic, or running out of memory. They assume
the claims of Stet's big integers and calendar.

**Only tested:**
- That the rules are the ones in NOTES.md. A separate model lives through each day of generated
  histories, with generated tables and lifecycle rules, ten pairs of a month and a billing day, and
  times down to a microsecond. The dates, each line's quantity and amount, every field of a named
  object, and each rule's totals have to agree with it.
- That named objects with the same extra cost keep the history's order, by the model and an example.
- That a repeated delete leaves the named objects as they were too, and that one with no number changes
  nothing under lifecycle rules, by comparing generated bills.
- That a running total's denominator doesn't keep growing, and that `lowest_terms` and `mixed` go by
  value, with generated fractions.
- Which event, rule or field a refusal reports, and why, by examples.
- Reading JSON, by examples and with damaged input.
- The two reports, and the dates in them, by examples. Their amounts and totals are also compared
  with the model's, and the text's layout is tried with generated names. Generated keys and rules'
  names are read back from the text.
- The command, its speed on large inputs, and calling the library from another project, by examples and
  the scripts in test/.

**Checked at run time:** the rules for a price table, such as that its classes have different names
and its tiers rise from 0, and the ranges of an event's numbers, such as that no size is negative. The
proofs rely on those. `from_json` refuses input that breaks one, but a caller who builds such a record
gets a panic. It's also checked that no version is larger, or at a higher storage price, than its
object's events allow, which is what some lifecycle rules are set aside by.
