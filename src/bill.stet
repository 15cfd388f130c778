// `Bill.new` prices a month of a customer's history.
part proofs/bill

import big { Nat }
import time { Date, YearMonth }
import ./activity { Activity }
import ./costlier { Costlier }
import ./cycle { BadBillingDay, Cycle }
import ./exact { Money }
import ./history { History, Object, RepeatedKey }
import ./lifecycle { BadRule }
import ./prices { Count, Price, PriceTable }
import ./rates
import ./spec/billing
import ./spec/comparison
import ./spec/expansion
import ./spec/invoice { Entry }
import ./spec/meters { Meter }
import ./timeline { BadEvent }
import ./transfer
import ./usage { Charge, Unit, Usage }
import ./versions { Period }
import ./writer { Deed }

// What a line is for. The last tier of transfer has no `up_to_gb`.
pub type Item = class(name: Text, charge: Charge) | transfer(from_gb: Count, up_to_gb: Count?)

pub fn Item.unit(self) -> Unit {
  match self {
    :class(_, charge) => charge.unit
    :transfer(_, _) => :bytes
  }
}

pub type Line {
  pub readonly item: Item,
  pub readonly quantity: Nat,  // In the item's unit.
  pub readonly price: Price,
  pub readonly per: Nat,  // How many of those units the price is for.
  pub readonly amount: Money,
}
  // The amount is within half a cent of quantity * price / per, and a tie goes up. A cent is 10^8
  // of a Price's units.
  claim @per.value() > 0
  claim -100_000_000 * @per.value()
    < 2 * (@amount.cents.value() * 100_000_000 * @per.value() - @quantity.value() * @price.units)
    <= 100_000_000 * @per.value()

fn Line.new(take item: Item, take quantity: Nat, price: Price, table: PriceTable) -> Line {
  per = rates.units_per_price(item.unit(), table)
  amount = rates.cost(quantity, price, per).to_money()
  Line { item, quantity, price, per, amount }
}

pub type Bill {
  pub readonly month: YearMonth,
  pub readonly first_day: Date,
  pub readonly last_day: Date,  // It's billed too.
  pub readonly currency: Text,
  pub readonly lines: List<Line>,
  pub readonly total: Money,
  pub readonly costlier: List<Costlier>,   // The largest extra cost comes first.
  pub readonly lifecycle: List<Activity>,  // One for each rule, in order.
}
  claim @total.cents.value() == @lines.sum(line => line.amount.cents.value())
  claim @first_day.start_of_day() <= @last_day.start_of_day()

// It's true just when the billing day is 1.
internal fn Bill.is_calendar_month(self) -> Bool { @first_day.day == 1 }

// The time that a bill says it covers.
spec fn Bill.shown_period(self) -> Period {
  Period { from: @first_day.start_of_day(), until: @last_day.start_of_day() + 24h }
}

// The month runs from the history's billing day. Fails if that day or a rule is invalid, the bill
// would end after 9999, a key is listed twice, or any event is impossible, even in another month.
pub fn Bill.new(table: PriceTable, history: History, month: YearMonth) -> Bill
    fails BadBillingDay | BadRule | RepeatedKey | BadEvent {
  // These are the history's objects, with the lifecycle rules' actions written out.
  spec objects = expansion.objects(history, table)

  // A history is refused only for those reasons.
  claim succeeds
    == (cycle.exists(month, history.billing_day)
      and lifecycle.are_valid(history.lifecycle, table)
      and history.has_distinct_keys()
      and every object in history.objects { expansion.is_accepted(object, history, table) })
  claim if succeeds {
    every object in objects {
      billing.is_possible(object.events, object.keeps_versions, table)
    }
  }

  // It shows the billing day's dates, and all the claims below go by the dates that it shows.
  claim if succeeds {
    cycle.are_dates(result.first_day, result.last_day, month, history.billing_day)
  }

  claim if succeeds { result.is_calendar_month() == (history.billing_day == 1) }

  // It has a line for each thing that's due, at the table's price, and no other line.
  claim if succeeds {
    entries(result.lines) == invoice.entries(objects, table, result.shown_period())
  }

  // It names each costlier object once, and no other, and all that it says of each is true.
  claim if succeeds {
    is_permutation(
      result.costlier.map(found => found.key),
      comparison.costlier_keys(objects, table, result.shown_period()),
    )
  }

  claim if succeeds {
    comparison.are_right(result.costlier, objects, table, result.shown_period())
  }

  claim if succeeds and can_be_compared(result.costlier) { is_largest_first(result.costlier) }
  claim if succeeds { result.month == month and result.currency == table.currency }

  // It lists every lifecycle rule, in order, with the totals of its actions in the month.
  claim if succeeds {
    result.lifecycle.map(each => each.name) == history.lifecycle.map(rule => rule.name)
      and activity.are_of(
        result.lifecycle,
        deeds_on(history.objects, history, table),
        table,
        result.shown_period(),
      )
  }

  days = Cycle(month, history.billing_day)
  lifecycle.check(history.lifecycle, table)
  history.check_keys()
  period = days.period()
  var used = Usage.empty(), named = List<Costlier>()
  var activities = history.lifecycle.map(rule => activity.unused(rule.name))
  for done, object in history.objects {
    invariant every each in history.objects[..done] { expansion.is_accepted(each, history, table) }
    invariant activities.map(each => each.name) == history.lifecycle.map(rule => rule.name)
    invariant activity.are_of(
      activities,
      deeds_on(history.objects[..done], history, table),
      table,
      period,
    )
    invariant every each in objects[..done] {
      billing.is_possible(each.events, each.keeps_versions, table)
    }

    invariant is_due(used, objects[..done], table, period)
    invariant named.map(found => found.key)
      == comparison.costlier_keys(objects[..done], table, period)
    invariant comparison.are_right(named, objects, table, period)

    // This is only for speed. With no rules, writing an object out would give the same events,
    // after replaying and copying them all.
    if history.lifecycle.is_empty() {
      proof expansion.no_rules_change_nothing(object, history, table)
      prove object == objects[done]
      add_object(object, edit used, edit named, table, period)
    } else {
      written = writer.write_out(object, history.lifecycle, table)
      prove written.object == objects[done]
      prove written.deeds == expansion.deeds_of(object, history, table)
      add_object(written.object, edit used, edit named, table, period)
      spec earlier = deeds_on(history.objects[..done], history, table)
      activity.add_all(edit activities, written.deeds, table, period, proof_only(earlier))
    }
  }

  sort_by_extra(edit named)
  lines = class_lines(used, table) + transfer_lines(used, table)
  proof same_entries(used, objects, table, period)
  total = total_of(lines)
  Bill {
    month,
    first_day: days.first_day,
    last_day: days.last_day,
    currency: table.currency,
    lines,
    total,
    costlier: named,
    lifecycle: activities,
  }
}

fn add_object(
  object: Object,
  edit used: Usage,
  edit named: List<Costlier>,
  table: PriceTable,
  period: Period,
) {
  claim succeeds == billing.is_possible(object.events, object.keeps_versions, table)
  claim if succeeds {
    every meter: Meter {
      used.on(meter) == (old used).on(meter) + billing.due(meter, object, table, period)
    }
  }

  claim if succeeds and comparison.is_costlier(object, table, period) {
    named.last() is some(found)
      and identical(named, old named + [found])
      and found.key == object.key
      and comparison.is_right(found, object, table, period)
  } else {
    identical(named, old named)
  }

  own = Usage.of(timeline.replay(object, table), table, period)
  used.add_all(own)
  if costlier.check(object, own, table, period) is some(found) { named.push(found) }
}

fn sort_by_extra(edit named: List<Costlier>) {
  claim is_permutation(named, old named)
  claim if can_be_compared(named) { is_largest_first(named) }

  proof extras_have_an_order(named)
  named.sort_with((a, b) => b.extra.is_less(a.extra))
}

fn class_lines(used: Usage, table: PriceTable) -> List<Line> {
  claim entries(result)
    == range_list(0, table.classes.size).flat_map(id => used_in(id, Charge.all, used, table))

  var lines = List<Line>()
  for id, class in table.classes {
    invariant entries(lines)
      == range_list(0, id).flat_map(each => used_in(each, Charge.all, used, table))

    spec before = entries(lines)
    for done, charge in Charge.all {
      invariant entries(lines) == before + used_in(id, Charge.all[..done], used, table)

      quantity = used.quantities.get((id, charge)) else continue
      lines.push(Line(:class(class.name, charge), quantity, charge.price_in(class), table))
    }
  }

  lines
}

fn transfer_lines(used: Usage, table: PriceTable) -> List<Line> {
  spec sent = used.transferred_bytes.value()
  claim entries(result)
    == range_list(0, table.transfer.size).flat_map(i => invoice.for_tier(i, sent, table))

  var lines = List<Line>()
  for i, bytes in transfer.split(used.transferred_bytes, table.transfer, table.bytes_per_gb) {
    invariant entries(lines)
      == range_list(0, i).flat_map(each => invoice.for_tier(each, sent, table))

    if bytes.is_zero() { continue }
    tier = table.transfer[i]
    item = Item.transfer(tier.from_gb, table.transfer.get(i + 1)?.from_gb)
    lines.push(Line(item, bytes, tier.per_gb, table))
  }

  lines
}

fn total_of(lines: [Line]) -> Money {
  var cents = Nat.zero()
  for done, line in lines {
    invariant cents.value() == lines[..done].sum(each => each.amount.cents.value())

    cents = cents.add(line.amount.cents)
  }

  Money { cents }
}

// Comparing big fractions takes memory, and the sort's claims need every comparison to return.
spec fn can_be_compared(named: [Costlier]) -> Bool {
  every a in named {
    every b in named { b.extra.is_less(a.extra) returns _ }
  }
}

spec fn is_largest_first(named: [Costlier]) -> Bool {
  every i in 1..named.size {
    named[i - 1].extra.over(named[i].extra) >= named[i].extra.over(named[i - 1].extra)
  }
}

spec fn entries(lines: [Line]) -> [Entry] {
  lines.map(line => Entry {
    item: line.item,
    quantity: line.quantity.value(),
    price: line.price.units,
    per: line.per.value(),
  })
}

spec fn deeds_on(objects: [Object], history: History, table: PriceTable) -> [Deed] {
  objects.flat_map(object => expansion.deeds_of(object, history, table))
}
