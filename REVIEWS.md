# Reviews

## 2027-01-08, of 6640116
**No bug was found.**

### What was tried
- 6,000 random bills, against a separate model in Python (not committed). They had tied and free
  prices, rollbacks, up to six lifecycle rules, billing days 1, 2, 15 and 28 to 31, years from 2 to
  9998, time zones, and events a microsecond from a bill's ends. Every field of both reports agreed.
- Odd JSON: repeated, unknown and null fields, a file cut short or doubled, numbers at their limits,
  exponents, leap seconds, and keys with control characters, wide letters or 1,024 bytes.
- The command with a link, a folder, a full disk, and its own output as the history.
- A caller in another project, with the years 0 and 9999, and events over 17,000 years from 1970.
- Size: 200,000 moves, rollbacks or versions of one object took under a second. 200,000 objects took
  2 s when all were tied, 4 s with 1,000 rules, and 16 s with 100 classes.

### For the owner to decide
Each of these was seen, and could be deliberate, but could hurt a user. They use the example prices,
the month 2026-11, dates in 2026 and a put of 730 GB in standard, unless they say otherwise.

1. **Changing a billing day bills some days twice, with no warning.** Put on 1 Oct. With day 15, the
   bill for 2026-11 runs to 14 Dec. With day 1, that for 2026-12 starts on 1 Dec, so 14 days are on
   both. The opposite change leaves them on neither. A history can't say that its day changed.
2. **A bill can run for more than the ticket's "one calendar month".** Put on 1 Oct, with day 31. The
   bill for 2027-02 covers 28 Feb to 30 Mar, for 17.11. The ticket's words end it with 27 Mar, and
   leave three days unbilled. This is the open question in NOTES.md, and its choice looks right.
3. **The better class isn't always the one that would have cost least.** Put in archive on 1 Jan,
   move to infrequent on 31 Oct, and delete on 6 Nov. It costs 8.70, and is called better in
   standard, at 2.76. In infrequent all along it would have cost 1.50, but that isn't offered, since
   nothing cheaper than infrequent was billed in November. NOTES.md says just "the bill gives the best".
4. **One event can refuse the whole account's bill,** even where a real log could have it:
   - A retried delete that gives a version's number: "version 1 has been deleted". A retry with no
     number is free.
   - A put at `2016-12-31T23:59:60.5Z` and a read at `2017-01-01T00:00:00.2Z`, which are in order:
     "it's earlier than the event before it".
5. **A move between two classes of the same storage price avoids retrieval.** Price standard at 0.004,
   as archive is. Put in archive on 1 Jan, and on 2 Nov move to standard and read. None of archive's
   21.90 of retrieval is charged.
6. **Every currency has two decimal places.** With `JPY`, a put on 1 Nov comes to 16.56 yen.
7. **A caller who builds a bad record gets a panic, and no failure to catch.** That was seen with a
   put of -1 bytes, and with two classes of one name. A bad billing day or rule is a failure.
