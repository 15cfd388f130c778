# Reviews

## 2027-01-08, of 6640116
**No bug was found.**

### What was tried
- 6,000 random bills, against a separate model in Python (not committed). They had tied and free
  prices, rollbacks, up to six lifecycle rules, billing days 1, 2, 15 and 28 to 31, years from 2 to
  9998, time zones, and events a microsecond from a bill's ends. Every field of both reports agreed.
- Odd JSON: repeated, unknown and null fields, a file cut short or doubled, numbers at their limits,
  exponents, leap seconds, and keys with control characters, wide letters or 1,024 bytes.
- The command with a link, a folder, a full disk, and its own output as the history.
- A caller in another project, with the years 0 and 9999, and events over 17,000 years from 1970.
- Size: 200,000 moves, rollbacks or versions of one object took under a second. 200,000 objects took
  2 s when all were tied, 4 s with 1,000 rules, and 16 s with 100 classes.

### For the owner to decide
Each of these was seen, and could be deliberate, but could hurt a user. They use the example prices,
the month 2026-11, dates in 2026 and a put of 730 GB in standard, unless they say otherwise.

1. **Changing a billing day bills some days twice, with no warning.** Put on 1 Oct. With day 15, the
   bill for 2026-11 runs to 14 Dec. With day 1, that for 2026-12 starts on 1 Dec, so 14 days are on
   both. The opposite change leaves them on neither. A history can't say that its day changed.
2. **A bill can run for more than the ticket's "one calendar month".** Put on 1 Oct, with day 31. The
   bill for 2027-02 covers 28 Feb to 30 Mar, for 17.11. The ticket's words end it with 27 Mar, and
   leave three days unbilled. This is the open question in NOTES.md, and its choice looks right.
3. **The better class isn't always the one that would have cost least.** Put in archive on 1 Jan,
   move to infrequent on 31 Oct, and delete on 6 Nov. It costs 8.70, and is called better in
   standard, at 2.76. In infrequent all along it would have cost 1.50, but that isn't offered, since
   nothing cheaper than infrequent was billed in November. NOTES.md says just "the bill gives the best".
4. **One event can refuse the whole account's bill,** even where a real log could have it:
   - A retried delete that gives a version's number: "version 1 has been deleted". A retry with no
     number is free.
   - A put at `2016-12-31T23:59:60.5Z` and a read at `2017-01-01T00:00:00.2Z`, which are in order:
     "it's earlier than the event before it".
5. **A move between two classes of the same storage price avoids retrieval.** Price standard at 0.004,
   as archive is. Put in archive on 1 Jan, and on 2 Nov move to standard and read. None of archive's
   21.90 of retrieval is charged.
6. **Every currency has two decimal places.** With `JPY`, a put on 1 Nov comes to 16.56 yen.
7. **A caller who builds a bad record gets a panic, and no failure to catch.** That was seen with a
   put of -1 bytes, and with two classes of one name. A bad billing day or rule is a failure.

## 2027-01-08, of 513271b
**Two bugs were found, and both are minutes of work where seconds would do.** No amount was wrong.

### Bugs, worst first
1. **Lifecycle rules that don't match an object make its bill take minutes.** An account has 1,000
   tenants. Each has one rule, for its own prefix, and five objects that were overwritten nightly
   for a year. Bill this history for 2026-11, with the example prices:

   ```python
   import datetime as d, json
   puts = [{"op": "put", "at": f"{d.date(2025, 12, 1) + d.timedelta(i)}T00:00:00Z",
            "bytes": 2**30, "class": "standard"} for i in range(365)]
   objects = [{"key": f"t{i % 1000}/{i}", "keeps_versions": True, "events": puts} for i in range(5000)]
   rules = [{"name": f"t{i}", "prefix": f"t{i}/", "op": "delete", "old": True, "keep_newest": 3,
             "after_days": 30} for i in range(1000)]
   print(json.dumps({"objects": objects, "lifecycle": rules}))
   ```

   - Right: a total of 3516.91, in seconds, since just one rule matches each object. One such rule
     with no prefix gives the same lines in 1.1 s, and billing each tenant apart takes 2.2 s in all.
   - Seen: that total, after **171 s**. With a `keep_newest` of 0, the same bill took 19 s. One object
     with 100,000 versions took 44 s under 1,000 such rules, none of which matched it.

2. **A caller who adds up the named objects' extra costs waits minutes.** Repeat the example
   history's five objects 40,000 times, with different keys, and bill 2026-11 with the example
   prices. Then find what the customer could have saved:

   ```stet
   var sum = Fraction.zero()
   for found in bill.costlier { sum = sum.add(found.extra) }
   ```

   - Right: 494243.88, in about a second or less, since the whole bill took 0.7 s.
   - Seen: that sum, after **125 s**, for 120,000 named objects. It took 7 s for 30,000 and 31 s for
     60,000, so README.md's million would take hours.

### What else was tried
- Prices in quotes, with a float's stray digits or with commas; times with no zone, an odd offset or
  30 places; an `op` that's last, escaped or doubled; deep nesting; a byte order mark, UTF-16, Latin-1
  and half a surrogate pair. Each was read rightly or refused.
- The command with odd months and options, pipes, a pipe that stalls for 35 s, and a closed output.
- A caller's table and history, written as JSON and read back. They were equal, and so were the bills.
- Rules that meet a rollback, a restore or each other; an object with no events, and one of 0 bytes.
- Size: 200,000 objects through six classes took 7 s, and one through 300 classes 0.1 s. One object
  with 20,000 versions, under 1,000 rules that all match it, took 27 s and 770 MB.

### For the owner to decide
These are in addition to the last review's, and have the same defaults.

1. **A put that's logged twice is billed twice, with no warning.** A put in archive on 1 Nov costs
   2.88. Listed twice with the same time, it costs 11.52, with a whole minimum stay of early removal.
2. **A rule with no `from` acts in the past.** A put on 1 Jan costs 16.56. Add a rule that deletes
   after 30 days, and it costs 0.00, while the rule shows no actions. So a rule that's new this month,
   but is given without its date, wipes out storage that was really used.
3. **A rule can undo a rollback at once.** Keep versions, and delete after 30 days. Put on 1 Jan and
   20 Jan, and delete version 2 on 10 Feb. Version 1 comes back and expires at that moment, so a read
   on 11 Feb refuses the whole history.
4. **A rule with `after_days` of 0 undoes a restore at once, so retrieval is paid twice.** The rule
   moves to archive. Put on 1 Jan, move to standard on 2 Nov, read internally on 3 Nov, and delete on
   4 Nov. Retrieval is 43.80, where one is 21.90, and early removal is 8.45.
5. **A longer minimum stay applies to stays that had served the old one.** Put in archive on 1 Jul,
   and delete on 1 Nov. It costs 0.00, but 5.47 if November's table raises the minimum to 180 days.
6. **A costly version isn't named if an old one saves more.** Put 1 GB in archive on 1 Nov, and read
   it internally 100 times. It's named, at 3.00 against 0.02. If the object also keeps an old version
   that was put in archive on 1 Jan, it isn't.
7. **`==` tells a caller that equal costs differ.** For a rule that moved a version out of standard,
   `early_removal` is 0, but `early_removal == Fraction.zero()` is false. Only the type's comment warns.
8. **The text bill can show two keys alike,** as with `"a"` and `"a "`, or `"a\t"` and `"a\n"`.
