// A delete that's retried must never cost a customer anything, or get their history refused. The
// first two lemmas are about a history whose actions are already written out.
part proofs/retries

import ../history { Event }
import ../prices { PriceTable }
import ../scope { Scope, Tracked }
import ../versions { Period, overlap }
import ./billing
import ./expansion { Progress, acted, complete, run, through, tracked }
import ./harms
import ./lifecycle_harms { due, first_step, next, room }
import ./meters { Meter }
import ./schedule

// With a number, it's of a version that I uploaded and that's gone. With none, it repeats such a
// delete, with no put in between.
spec fn is_retry(retry: Event, earlier: [Event], keeps: Bool) -> Bool {
  :delete(delete) = retry else return false
  if delete.version is some(number) {
    return harms.lives(earlier, keeps).get(number - 1) is some(life) and life.until is not none
  }

  any i, event in earlier {
    billing.is_plain_delete(event) and every j in i..earlier.size { earlier[j] is not :put(_) }
  }
}

// Whether both are deletes that give the same number.
spec fn is_repeat(retry: Event, first: Event) -> Bool {
  retry is :delete(a) and first is :delete(b) and a.version is not none and a.version == b.version
}

// If I retry a delete, I'm billed the same in every period, whatever I do afterward.
pub proof fn a_retry_is_free(
  meter: Meter,
  earlier: [Event],
  retry: Event,
  later: [Event],
  until: Moment?,
  keeps: Bool,
  table: PriceTable,
  period: Period,
) {
  require is_retry(retry, earlier, keeps)
  claim billing.due_until(meter, earlier + [retry] + later, until, keeps, table, period)
    == billing.due_until(meter, earlier + later, until, keeps, table, period)

  if later.last() is some(last) {
    rest = later[..later.size - 1]
    a_retry_is_free(meter, earlier, retry, rest, last.at(), keeps, table, period)
    a_retry_changes_nothing(earlier, retry, rest, keeps, table)
  } else {
    nothing_to_retry(earlier, retry, keeps, table)
    idle_event(meter, earlier, retry, until, keeps, table, period)
  }
}

// Nor does the retry get my history refused, so long as it's in order.
pub proof fn a_retry_is_accepted(
  earlier: [Event],
  retry: Event,
  later: [Event],
  keeps: Bool,
  table: PriceTable,
) {
  require is_retry(retry, earlier, keeps), billing.is_possible(earlier + later, keeps, table)
  require earlier[earlier.size - 1].at() <= retry.at(),
    later.is_empty() or retry.at() <= later[0].at()
  claim billing.is_possible(earlier + [retry] + later, keeps, table)

  if later.last() is some(last) {
    rest = later[..later.size - 1]
    a_retry_is_accepted(earlier, retry, rest, keeps, table)
    a_retry_changes_nothing(earlier, retry, rest, keeps, table)
  } else {
    harms.held_is_alive(earlier, keeps, table)
  }
}

// Whatever my rules are, I can repeat a delete by number at any later point, in order. My history
// is still accepted, the rules take the same actions, and I'm billed the same in every period.
pub proof fn a_repeated_delete_is_free(
  meter: Meter,
  earlier: [Event],
  retry: Event,
  later: [Event],
  scope: Scope,
  period: Period,
) {
  require expansion.is_possible(earlier + later, scope)
  require any first in earlier { is_repeat(retry, first) }
  require earlier[earlier.size - 1].at() <= retry.at() <= (later.first() else retry).at()

  spec once = complete(earlier + later, scope)
  spec twice = complete(earlier + [retry] + later, scope)
  claim expansion.is_possible(earlier + [retry] + later, scope)
  claim twice.deeds == once.deeds
  claim due(meter, twice, scope, period) == due(meter, once, scope, period)

  before = written_by(retry, earlier, scope)
  retry_through(earlier, retry.at(), retry, scope)
  retried_through(earlier, retry, later, none, scope)
  retried_is_possible(earlier, retry, later, scope)
  after = once.events[before.size..]
  a_retry_is_free(meter, before, retry, after, none, scope.keeps_versions, scope.table, period)
}
