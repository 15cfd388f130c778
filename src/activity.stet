// Adds up what each lifecycle rule did in the billed month.
part proofs/activity

import big { Nat }
import ./exact { Fraction }
import ./prices { Count, PriceTable }
import ./rates
import ./spec/billing
import ./spec/expansion
import ./spec/invoice
import ./storage
import ./versions { Period }
import ./writer { Deed }

pub type Activity {
  pub readonly name: Text,
  pub readonly actions: Count = 0,
  pub readonly bytes: Nat = Nat.zero(),  // Unpadded. A version counts in each of its actions.
  pub readonly early_removal: Fraction = Fraction.zero(),  // The exact cost.
}

// Whether it's the total of the period's actions by the rule at `position`.
spec fn Activity.is_of(
  self,
  position: Int,
  deeds: [Deed],
  table: PriceTable,
  period: Period,
) -> Bool {
  own = deeds.filter(deed => deed.rule == position and period.from <= deed.at < period.until)
  @actions == own.size
    and @bytes.value() == own.sum(deed => deed.version.size)
    and @early_removal.is_worth(
      own.sum(deed => removal_cost(deed, table)),
      invoice.parts_per_unit(table),
    )
}

// In the parts that spec/invoice.stet counts.
pub spec fn removal_cost(deed: Deed, table: PriceTable) -> Int {
  opaque
  was = expansion.as_held(deed.version)
  terms = table.classes.get(was.class) else return 0
  if deed.outcome is :made_old { return 0 }
  billing.unserved(:class(was.class, :early_removal), was, deed.at, table)
    * invoice.unit_cost(:early_removal, terms, table)
}

pub spec fn are_of(
  activities: [Activity],
  deeds: [Deed],
  table: PriceTable,
  period: Period,
) -> Bool {
  every position, each in activities { each.is_of(position, deeds, table, period) }
}

pub fn unused(name: Str) -> Activity { Activity { name } }

// There's an activity for each rule, in order. `earlier` is what has been added so far.
pub fn add_all(
  edit activities: List<Activity>,
  deeds: [Deed],
  table: PriceTable,
  period: Period,
  earlier: ProofOnly<List<Deed>>,
) {
  proved require are_of(activities, earlier, table, period)
  claim are_of(activities, earlier + deeds, table, period)
  claim activities.map(each => each.name) == (old activities).map(each => each.name)

  for done, deed in deeds {
    invariant are_of(activities, earlier + deeds[..done], table, period)

    spec before = activities
    if period.has(deed.at) { activities[deed.rule].add(deed, table) }
    prove every position, each in activities {
      each.is_of(position, earlier + deeds[..done] + [deed], table, period)
    } by {
      one_more(before[position], each, position, earlier + deeds[..done], deed, table, period)
    }
  }
}

fn Activity.add(edit self, deed: Deed, table: PriceTable) {
  claim @name == old @name and @has_added(deed, old self, table)

  @actions += 1
  @bytes = @bytes.add(exact.whole(deed.version.size))
  if deed.outcome is :made_old { return }

  class = table.classes[deed.version.class]
  unserved = storage.early_removal(deed.version.size, class, deed.version.since, deed.at)
  cost = rates.cost_for(class, :early_removal, unserved, table)
  @early_removal = @early_removal.add(cost)
  proof exact.grown_by(
    old @early_removal,
    cost,
    @early_removal,
    removal_cost(deed, table),
    invoice.parts_per_unit(table),
  )
}
