// The library's entry point: `Bill.new` prices a month of a customer's history.
import big { Nat }
import time { YearMonth }
import ./costlier { Costlier }
import ./exact { Money }
import ./history { History }
import ./prices { Count, Price, PriceTable }
import ./rates
import ./timeline
import ./transfer
import ./usage { Charge, Unit, Usage }
import ./versions { Period }

// What a line is for. The last tier of transfer has no `up_to_gb`.
pub type Item = class(name: Text, charge: Charge) | transfer(from_gb: Count, up_to_gb: Count?)

pub fn Item.unit(self) -> Unit {
  match self {
    :class(_, charge) => charge.unit
    :transfer(_, _) => :bytes
  }
}

pub type Line {
  pub readonly item: Item,
  pub readonly quantity: Nat,  // In the item's unit.
  pub readonly price: Price,
  pub readonly per: Nat,  // How many of those units the price is for.
  pub readonly amount: Money,
}
  // The amount is within half a cent of quantity * price / per. A cent is 10^8 of a Price's units.
  claim @per.value() > 0
  claim 2
      * (
        @amount.cents.value() * 100_000_000 * @per.value() - @quantity.value() * @price.units
      ).abs()
    <= 100_000_000 * @per.value()

fn Line.new(take item: Item, take quantity: Nat, price: Price, table: PriceTable) -> Line {
  per = rates.units_per_price(item.unit(), table)
  amount = rates.cost(quantity, price, per).to_money()
  Line { item, quantity, price, per, amount }
}

pub type Bill {
  pub readonly month: YearMonth,
  pub readonly currency: Text,
  pub readonly lines: List<Line>,
  pub readonly total: Money,
  pub readonly costlier: List<Costlier>,  // The largest extra cost comes first.
}
  claim @total.cents.value() == @lines.sum(line => line.amount.cents.value())

// Fails with a `history.RepeatedKey`, or with a `timeline.BadEvent` if any event is impossible,
// even one outside the month.
pub fn Bill.new(table: PriceTable, history: History, month: YearMonth) -> Bill {
  history.check_keys()
  period = period_of(month)
  var used = Usage.empty(), named = List<Costlier>()
  for object in history.objects {
    own = Usage.of(timeline.replay(object, table), table, period)
    used.add_all(own)
    if costlier.check(object, own, table, period) is some(found) { named.push(found) }
  }

  named.sort_with((a, b) => b.extra.is_less(a.extra))
  lines = class_lines(used, table) + transfer_lines(used, table)
  total = total_of(lines)
  Bill { month, currency: table.currency, lines, total, costlier: named }
}

// Months are in UTC.
fn period_of(month: YearMonth) -> Period {
  Period { from: month.first_day().start_of_day(), until: month.last_day().start_of_day() + 24h }
}

fn class_lines(used: Usage, table: PriceTable) -> List<Line> {
  var lines = List<Line>()
  for id, class in table.classes {
    for charge in Charge.all {
      quantity = used.quantities.get((id, charge)) else continue
      lines.push(Line(:class(class.name, charge), quantity, charge.price_in(class), table))
    }
  }

  lines
}

fn transfer_lines(used: Usage, table: PriceTable) -> List<Line> {
  var lines = List<Line>()
  for i, bytes in transfer.split(used.transferred_bytes, table.transfer, table.bytes_per_gb) {
    if bytes.is_zero() { continue }
    tier = table.transfer[i]
    item = Item.transfer(tier.from_gb, table.transfer.get(i + 1)?.from_gb)
    lines.push(Line(item, bytes, tier.per_gb, table))
  }

  lines
}

fn total_of(lines: [Line]) -> Money {
  var cents = Nat.zero()
  for done, line in lines {
    invariant cents.value() == lines[..done].sum(each => each.amount.cents.value())

    cents = cents.add(line.amount.cents)
  }

  Money { cents }
}
