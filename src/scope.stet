// What the lifecycle rules go by, and which versions each is for.
import ./lifecycle { Rule }
import ./prices { ClassId, Count, PriceTable }
import ./versions { Status }

// What the rules need to know of a version.
pub data Tracked {
  size: Count,
  class: ClassId,
  since: Moment,  // When it came to that class.
  status: Status,
  uploaded: Moment,
  became_old: Moment? = none,  // It's none while the version is current.
  raised: Moment? = none,      // When it last moved to a higher storage price.
}

// What stays the same throughout an object's history.
pub data Scope { key: Str, keeps_versions: Bool, lifecycle: [Rule], table: read PriceTable }

pub spec fn Scope.is_valid(self) -> Bool { lifecycle.are_valid(@lifecycle, @table) }

// Whether the rule is for this object's key, and for a version of that size.
pub fn Scope.matches(self, rule: Rule, size: Count) -> Bool {
  size >= rule.min_bytes and @key.starts_with(rule.prefix)
}

// It's below every real price, so a delete comes before any move.
const delete_price = -1

// Returns the storage price that the rule takes a version to, in a Price's units. It acts only on
// one whose price is higher.
pub fn Scope.target_price(self, rule: Rule) -> Int {
  match rule.op {
    :delete => delete_price
    :move => {
      to = @table.find_class(rule.destination()) else panic("the rules have been checked")
      @table.classes[to].per_gb_month.units
    }
  }
}
