// Adds up what each lifecycle rule did in the billed month.
import big { Nat }
import ./exact { Fraction }
import ./prices { Count, PriceTable }
import ./rates
import ./storage
import ./versions { Period }
import ./writer { Deed }

pub type Activity {
  pub readonly name: Text,
  pub readonly actions: Count = 0,
  pub readonly bytes: Nat = Nat.zero(),  // Unpadded. A version counts in each of its actions.
  pub readonly early_removal: Fraction = Fraction.zero(),  // The exact cost.
}

pub fn unused(name: Str) -> Activity { Activity { name } }

// There's an activity for each rule, in order.
pub fn add_all(edit activities: List<Activity>, deeds: [Deed], table: PriceTable, period: Period) {
  for deed in deeds {
    if period.has(deed.at) { activities[deed.rule].add(deed, table) }
  }
}

fn Activity.add(edit self, deed: Deed, table: PriceTable) {
  @actions += 1
  @bytes = @bytes.add(exact.whole(deed.version.size))
  if not deed.ends_stay { return }

  class = table.classes[deed.version.class]
  unserved = exact.product(
    max(deed.version.size, class.minimum_bytes),
    storage.micros_left(class.minimum_days, deed.version.since, deed.at),
  )
  @early_removal = @early_removal.add(rates.cost_for(class, :early_removal, unserved, table))
}
