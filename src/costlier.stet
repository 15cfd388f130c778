// Finds the objects that a cheaper class made more expensive, by pricing each one's history again
// as if it had used a class with a higher storage price.
part proofs/costlier

import big { Nat }
import ./exact { Fraction }
import ./history { Object }
import ./prices { ClassId, PriceTable }
import ./rates
import ./spec/comparison
import ./spec/invoice
import ./timeline { Timeline }
import ./usage { Charge, Usage }
import ./versions { Period }

// Costs are exact, and for the billed month unless they say otherwise. They leave out transfer,
// which is the same in any class.
pub type Costlier {
  pub readonly key: Text,
  pub readonly used_classes: List<Text>,  // The cheaper classes that it was billed for.
  pub readonly cost: Fraction,
  pub readonly better_class: Text,
  pub readonly better_cost: Fraction,
  pub readonly extra: Fraction,       // The difference.
  pub readonly causes: List<Charge>,  // The charges that would have been lower.

  // From the object's first event to the end of the billed month. Either may be the larger.
  pub readonly cost_to_date: Fraction,
  pub readonly better_cost_to_date: Fraction,
}
  claim @better_cost.over(@cost) < @cost.over(@better_cost)

data Alternative { class: ClassId, used: Usage, cost: Fraction }

// `used` is the object's real usage in the period. If several classes would have cost less, the
// result has the best, and the first in the table if they tie.
pub fn check(object: Object, used: Usage, table: PriceTable, period: Period) -> Costlier? {
  proved require used.is_of(object, table, period)
  claim (result is not none) == comparison.is_costlier(object, table, period)
  claim if result is some(found) {
    found.key == object.key and comparison.is_right(found, object, table, period)
  }

  better = try best_alternative(object, used, table, period)
  cost = cost_of(used, table)
  if not better.cost.is_less(cost) { return none }

  // The histories are replayed again, as keeping their timelines would take memory for every
  // object.
  to_date = Period { from: object.events[0].at(), until: period.until }
  used_to_date = Usage.of(replay_valid(object, table), table, to_date)
  better_to_date = Usage.of(replay_in(better.class, copy object, table), table, to_date)
  prove to_date == comparison.to_date(object, period)
  prove used_to_date.is_of(object, table, to_date)
  prove better_to_date.is_of(comparison.raised(object, better.class, table), table, to_date)

  spec chosen = better
  found = Costlier {
    key: object.key,
    used_classes: classes_below(better.class, used, table),
    cost,
    better_class: table.classes[better.class].name,
    better_cost: better.cost,
    extra: cost.checked_sub(better.cost) else panic("the better cost is the lower one"),
    causes: Charge.all.filter(charge => is_lower(charge, better.used, than: used, table)),
    cost_to_date: cost_of(used_to_date, table),
    better_cost_to_date: cost_of(better_to_date, table),
  }

  proof all_is_right(found, chosen, object, used, table, period)
  found
}

fn best_alternative(
  object: Object,
  used: Usage,
  table: PriceTable,
  period: Period,
) -> Alternative? {
  proved require used.is_of(object, table, period)
  claim is_best_of(result, table.classes.size, object, table, period)

  var best: Alternative? = none
  for class in 0..table.classes.size {
    // It's the best of the classes that have been tried.
    invariant is_best_of(best, class, object, table, period)

    proof below_as_due(used, object, class, table, period)
    if classes_below(class, used, table).is_empty() { continue }
    other = Usage.of(replay_in(class, copy object, table), table, period)
    cost = cost_of(other, table)
    spec parts = comparison.cost_in(object, class, table, period)
    prove other.is_of(comparison.raised(object, class, table), table, period)
    prove cost.is_worth(parts, invoice.parts_per_unit(table))
    if best is some(found) and not cost.is_less(found.cost) { continue }
    best = Alternative { class, used: other, cost }
  }

  best
}

fn is_lower(charge: Charge, used: Usage, than: Usage, table: PriceTable) -> Bool {
  claim result == (priced(used, charge, table) < priced(than, charge, table))

  cost = cost_of(used, table, only: charge)
  other = cost_of(than, table, only: charge)
  cost.is_less(other)
}

// Returns the names of the used classes that are cheaper than `class`.
fn classes_below(class: ClassId, used: Usage, table: PriceTable) -> List<Text> {
  claim result
    == range_list(0, table.classes.size).flat_map(id => name_if_used(id, used, class, table))

  var names = List<Text>()
  for id, other in table.classes {
    invariant names == range_list(0, id).flat_map(each => name_if_used(each, used, class, table))

    if table.is_cheaper(id, than: class) and used.has_class(id) { names.push(other.name) }
  }

  names
}

// Replays the history with `class` in place of every cheaper one.
fn replay_in(class: ClassId, take object: Object, table: PriceTable) -> Timeline {
  claim result.is_of(comparison.raised(old object, class, table), table)

  for edit event in object.events {
    match edit event {
      :put(put) => raise(edit put.class, class, table)
      :move(move) => raise(edit move.class, class, table)
      :read(_) | :delete(_) => {}
    }
  }

  prove object == comparison.raised(old object, class, table)
  replay_valid(object, table)
}

fn replay_valid(object: Object, table: PriceTable) -> Timeline {
  claim result.is_of(object, table)

  timeline.replay(object, table) catch _ { panic("a valid history is valid in any class") }
}

fn raise(edit name: Text, class: ClassId, table: PriceTable) {
  named = table.find_class(name) else panic("the history has already been replayed")
  if table.is_cheaper(named, than: class) { name = table.classes[class].name }
}

// With `only`, it counts just the one charge.
fn cost_of(used: Usage, table: PriceTable, only: Charge? = none) -> Fraction {
  claim result.is_worth(priced(used, only, table), invoice.parts_per_unit(table))

  var sum = Fraction.zero()
  spec var parts = 0
  for (class, charge), quantity in used.quantities {
    // `parts` is the sum so far, as a whole number.
    invariant sum.is_worth(parts, invoice.parts_per_unit(table))
    invariant parts + entries_priced(_rest.entry_list(), only, table)
      == entries_priced(used.quantities.entry_list(), only, table)

    if charge != (only else charge) { continue }
    cost = rates.cost_for(table.classes[class], charge, quantity, table)
    spec before = sum
    sum = sum.add(cost)
    spec more = quantity.value() * invoice.counted(class, charge, only, table)
    proof exact.sum_in_parts(before, cost, sum, parts, more, invoice.parts_per_unit(table))
    spec parts += more
  }

  proof priced_by_entries(used, only, table)
  sum
}
