# Notes

## Open questions about the spec
None.

## Rules that must always hold
Here and below, a month is the dates of one bill, from one billing day up to the next.

1. Each version of my object is in exactly one class at a time, from its upload to its deletion.
2. My byte-hours are counted without rounding, and none is billed in two months.
3. An early removal charge covers only the part of the minimum stay that I didn't serve.
4. An old version that I retain is billed until it's deleted, and no longer.
5. Each byte that I transfer is billed in exactly one tier.
6. My total is the sum of the lines that I see, and each is within half a cent of its exact price.
7. An object is named as costing more in the cheaper class only if it really did in that month.
8. At each moment that a version of mine is stored, it's billed once, as storage or as an old
   version, and at most one version of an object is current.
9. Repeating a delete by number, at any later point and in order, changes nothing on any bill. Nor
   does repeating one with no number, with no put in between.
10. A named object's costs to date are exactly the sums of what the two histories cost in each month
    up to the billed one.
11. My lines, total and named objects are exactly those of my history with the lifecycle rules'
    actions written out as events, and the deletes that did nothing left out.
12. A rule acts on my version only when all its conditions hold, and no version stays as it is while
    a rule applies to it.
13. A rule changes no charge in a month that ends by its `from`.
14. An event after the end of a month changes none of that month's quantities, with rules or without.
15. An impossible event refuses my history in every month, even if a rule that starts later made it
    impossible.
16. With no billing day, or with day 1, my bill is for the calendar month, and neither report gives
    its dates.
17. Every part of my bill goes by the dates that it shows.
18. Two of my exact costs are equal just when they're the same amount, however each was worked out,
    and however I ask.

## Other rules that a user would notice
- Months are in UTC. An event at midnight between two months belongs to the later one.
- A bill ends where the next one starts, even if that's over a calendar month later, as it can be after
  a month that has no such billing day.
- A `billing_day` is refused even with no objects, if it's anything but a whole number from 1 to 31.
  That includes `null` and a number in quotes. The message names the field.
- Time is counted in microseconds. Finer digits of a timestamp are dropped when it's read. A leap
  second is read as the first second of the next day.
- A GB-month is the price table's fixed number of hours, however long the month is.
- Events at the same time happen in the order listed.
- Amounts have two decimal places in every currency. Each line is rounded once, and half a cent
  goes up.
- A named object's costs, for the month and to date, are rounded for display, to 8 places in text
  and 12 in JSON.
- Everything that was used has a line, even if it's free or rounds to 0.00.
- Padding applies to storage and early removal, but not to retrieval or transfer.
- An early removal is billed in the month of the removal, at the class's storage price.
- Becoming an old version neither ends nor restarts a minimum stay.
- When the current version is deleted by its number, the newest version that's still stored becomes
  current at that moment. But if a delete with no number has come since that version's upload, the
  object has no current version.
- A version that comes back is billed as storage from then on, and the time for which it was old is
  still billed as old versions. It can come back many times.
- Coming back is no request, and leaves a version's number, class and minimum stay as they were.
  Numbers are never reused.
- A delete with no number does nothing, and is free, if the object has been uploaded but has no
  current version.
- A delete by the number of a version that was uploaded and is no longer stored does nothing, and is
  free, whether a delete, an overwrite or a rule removed it. It still has to be in order. A version
  that was only made old is still stored.
- An overwrite is a write request, and not a delete request too.
- A move ends the stay in the old class, which may be charged as early, and starts a new minimum stay.
- Only a move to a class with a higher storage price pays for retrieval.
- A move to the class that a version is already in does nothing, and is free.
- An object is compared with its own history, with a more expensive class in place of every class
  that's cheaper than that one. All of its versions count together. A tie isn't named. If several
  classes would have cost less, the bill gives the best, and the first in the table if they tie.
- Objects are named, and ordered, on the billed month alone. The largest extra cost is listed first,
  and an object is named however small its extra cost is.
- A named object's costs to date are for its real history, and for the one with the month's better
  class. Both run from its first event to the end of the billed month, at this table's prices, and
  leave out transfer, as the month's costs do. Either may be the larger.
- In the text bill, a row with a key, a rule's name or class names of over 120 bytes isn't lined up
  with the others. A name's quotes and escapes count toward that.
- Only an ordinary space, U+0020, at either end gets a name quoted. The invisible marks U+061C, U+200E
  and U+200F are escaped in a name that's quoted anyway, and left out of any other.
- A class's name and the currency are never quoted. A control character there is shown as �.
- There's no bill if a file has an unknown field, a key is listed twice, or an event is impossible,
  even in another month. That means one that's out of order, names an unknown class, is about a
  version that hasn't been uploaded, reads or moves one that's gone, or reads more bytes than the
  version has. So a delete before the first put is refused, as is a read or a move with no number when
  nothing is current.

### Lifecycle rules
- A current version's age counts from its upload, even after a rollback. An old version's counts from
  when it last became old.
- A move rule also waits `after_days` from the version's latest move to a higher storage price, whether
  it was current or old then. A move between two classes of the same price starts no wait.
- At one moment, all of an object's own events come first. Then rules act on the current version, and
  then on the old ones, oldest first, including one that has just become old.
- If several rules apply to a version, one acts: a delete, or else the move to the lowest storage
  price. Among equals, it's the first listed.
- A read or a move that an action made impossible refuses the history. A refusal numbers only the
  events that were supplied.
- A rule's delete that leaves an old version counts as an action, with that version's bytes and no
  early removal. An early removal belongs to the rule that ended the stay, and not one that began it.
- A rule's early removal is rounded for display as a named object's costs are.
- A named object is compared with its written-out history. The rules aren't run again for the better
  class.
- There's no bill if a rule has a blank or repeated name, an unknown field or class, a negative number,
  a move without a class or a delete with one, a positive `keep_newest` without `old`, or an `until`
  that isn't after its `from`, even if it matches nothing. The message gives the rule's name and its
  number, from 1. If the rule can't be read from JSON, as with an unknown field, the message gives
  its path, such as `lifecycle[0]` for the first.
