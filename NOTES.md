# Notes

## Open questions about the spec
None.

## Rules that must always hold
Here and below, a month is the dates of one bill, from one billing day up to the next.

1. From its upload to its deletion, and at no other time, each version of my object is in exactly one
   class and is billed once, as storage or as an old version. At most one of its versions is current.
2. My byte-hours are counted without rounding, and none is billed in two months.
3. An early removal charge covers only the part of the minimum stay that I didn't serve.
4. Each byte that I transfer is billed in exactly one tier.
5. My total is the sum of the lines that I see, and each is within half a cent of its exact price.
6. Every part of my bill goes by the dates that it shows.
7. An object is named as costing more in the cheaper class only if it really did in that month.
8. A named object's costs to date are exactly the sums of what the two histories cost in each month
   up to the billed one.
9. Repeating a delete by number, at any later point and in order, changes nothing on any bill. Nor
   does repeating one with no number, with no put in between.
10. My lines, total and named objects are exactly those of my history with the lifecycle rules'
    actions written out as events, and the deletes that did nothing left out.
11. A rule acts on my version only when all its conditions hold, and no version stays as it is while
    a rule applies to it.
12. No event or rule changes a quantity in a month that ends by the event's time, or the rule's `from`.
13. An impossible event refuses my history in every month, even if a rule that starts later made it
    impossible.
14. Two of my exact costs are equal just when they're the same amount, however each was worked out,
    and however I ask.

## Other rules that a user would notice
SPEC.md and README.md give the rest.

### Time
- Time is counted in microseconds. Finer digits of a timestamp are dropped when it's read. A leap
  second is read as the first second of the next day.
- An event at midnight between two months belongs to the later one.
- Events at the same time happen in the order listed.

### Charges
- Padding applies to storage and early removal, but not to retrieval or transfer.
- An early removal is billed at the storage price of the class that was left.
- An overwrite is a write request, and not a delete request too.
- A move ends the stay in the old class, which may be charged as early, and starts a new minimum stay.
- Only a move to a class with a higher storage price pays for retrieval.
- A move to the class that a version is already in does nothing, and is free.

### Versions
- Becoming an old version, or coming back in a rollback, is no request of its own, and leaves a
  version's number, class and minimum stay as they were. Numbers are never reused.
- A version that comes back is billed as storage from the moment of the rollback, and the time for
  which it was old is still billed as old versions. It can come back many times.
- After the first put, a delete does nothing, and is free, if it has no number and no version is
  current, or if a delete, an overwrite or a rule has removed the version that it numbers. It still
  has to be in order. A version that was only made old hasn't been removed.

### Named objects
- All of an object's versions count together, so one that saves money can keep it from being named.
- An object is named however small its extra cost is.
- Costs to date are all at this table's prices. Either of the two may be the larger.

### Lifecycle rules
- A rollback doesn't restart the age of the version that becomes current.
- A move to a higher storage price starts a move rule's wait whether the version was current or old
  then. A move between two classes of the same price starts no wait.
- At one moment, all of an object's own events come first. Then rules act on the current version, and
  then on the old ones, oldest first, including one that has just become old.
- If several rules apply to a version, one acts: a delete, or else the move to the lowest storage
  price. Among equals, it's the first listed.
- A rule's delete that leaves an old version counts as an action, with that version's bytes and no
  early removal. An early removal belongs to the rule that ended the stay, and not one that began it.
- A named object is compared with its written-out history. The rules aren't run again for the better
  class.

### The reports
- Amounts have two decimal places in every currency.
- A named object's costs, and a rule's early removal, are rounded to 8 places in text and 12 in JSON.
- In the text bill, a row with a key, a rule's name or class names of over 120 bytes isn't lined up
  with the others. A name's quotes and escapes count toward that.
- Only an ordinary space, U+0020, at either end gets a name quoted. The invisible marks U+061C, U+200E
  and U+200F are escaped in a name that's quoted anyway, and left out of any other.
- A class's name and the currency are never quoted. A control character there is shown as �.

### Refusals
- A file with an unknown field is refused.
- An event is impossible if it's out of order, names an unknown class, is about a version that hasn't
  been uploaded, reads or moves one that's gone, or reads more bytes than the version has. So a delete
  before the first put is refused, as is a read or a move with no number when nothing is current. The
  message numbers only the events that were supplied, and not the rules' actions.
- An invalid `billing_day` is refused even with no objects. That includes `null` and a number in
  quotes. The message names the field.
- A rule is invalid if it has a blank or repeated name, an unknown field or class, a negative number,
  a move without a class or a delete with one, a positive `keep_newest` without `old`, or an `until`
  that isn't after its `from`, even if it matches nothing. The message gives the rule's name and its
  number, from 1. If the rule can't be read from JSON, as with an unknown field, the message gives
  its path, such as `lifecycle[0]` for the first.
