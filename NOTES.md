# Notes

## Open questions about the spec
SPEC.md is silent on these. Each says what the program does for now. The figures are for 1,024 GB at
the prices in examples/.

- **What is "the cheaper class" compared with, and over what time?** With every class that has a
  higher storage price, over the billed month alone. So an object can be named in the month of its
  move, for a move fee that later months will repay. The bill gives the cause, so that this shows.
  It can also be named after it has saved money: one that leaves the archive a day early, on
  1 November, is "better in standard" that month, though it cost 12.11 in all and would have cost
  68.91. The alternative is to compare its whole life up to the end of the month.
- **How long is the month in "per GB-month"?** A fixed number of hours from the price table, 730
  unless it says otherwise. A byte-hour then costs the same in February as in January, so standard
  costs 21.68 and 24.00. With calendar months, each would be 23.55.
- **Does a class move count as a removal?** Yes. It ends the stay in the old class, which may be
  charged as early, and starts a new minimum stay in the new one. A move from infrequent to archive
  after one day pays 12.20 for that. The alternative is to let the time carry over.
- **Does a class move pay for retrieval?** Only a move to a class with a higher storage price.
  Otherwise moving an object out of an archive would be a way to read it for free. A move from archive
  to standard pays 30.72, and one from infrequent to archive would pay 10.24 if every move did.
- **If the newest version is deleted by its number, does the one before become current again?** No,
  though it does in some stores. So a history that rolls back that way, and then reads with no
  version number, gets no bill. Nor does one that deletes an object twice, which some stores allow.
- **Should an object be named however small its extra cost is?** Yes, so its two costs can look the
  same once they're rounded: 71,200 bytes in infrequent shows 0.00000150 for both. The alternative
  is a least amount that's worth naming.

## Rules that must always hold
1. Each version of my object is in exactly one class at a time, from its upload to its deletion.
2. My byte-hours are counted without rounding, and none is billed in two months.
3. An early removal charge covers only the part of the minimum stay that I didn't serve.
4. An old version that I retain is billed until it's deleted, and no longer.
5. Each byte that I transfer is billed in exactly one tier.
6. My total is the sum of the lines that I see, and each is within half a cent of its exact price.
7. An object is named as costing more in the cheaper class only if it really did in that month.

## Other rules that a user would notice
- Months are in UTC. An event at midnight between two months belongs to the later one.
- Time is counted in microseconds. Finer digits of a timestamp are dropped when it's read. A leap
  second is read as the first second of the next day.
- Events at the same time happen in the order listed.
- Amounts have two decimal places in every currency. Each line is rounded once, and half a cent
  goes up.
- A named object's costs are rounded for display, to 8 places in text and 12 in JSON.
- Everything that was used has a line, even if it's free or rounds to 0.00.
- Padding applies to storage and early removal, but not to retrieval or transfer.
- An early removal is billed in the month of the removal, at the class's storage price.
- Becoming an old version neither ends nor restarts a minimum stay.
- An overwrite is a write request, and not a delete request too.
- A move to the class that a version is already in does nothing, and is free.
- An object is compared with its own history, with a more expensive class in place of every class
  that's cheaper than that one. All of its versions count together. A tie isn't named. If several
  classes would have cost less, the bill gives the best, and the first in the table if they tie.
  The largest extra cost is listed first.
- In the text bill, a row with a key or class names of over 120 bytes isn't lined up with the others.
- There's no bill if a file has an unknown field, a key is listed twice, or an event is impossible,
  even in another month. That means one that's out of order, names an unknown class, is about a
  version that isn't there, or reads more bytes than the version has.
