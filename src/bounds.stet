// What can be told of all an object's versions before its history is replayed, and which
// lifecycle rules that rules out.
import ./history { Event }
import ./lifecycle { Rule }
import ./prices { Count, PriceTable }
import ./scope { Scope, Tracked }

pub data Bounds {
  most_versions: Size = 0,
  most_bytes: Count = 0,
  highest_price: Int = 0,  // For storage, in a Price's units.
}

// They hold under any lifecycle rules, since those upload nothing and only move to lower prices.
pub fn Bounds.of(events: [Event], table: PriceTable) -> Bounds {
  var bounds = Bounds {}
  for event in events {
    match event {
      :put(put) => {
        bounds.most_versions += 1
        bounds.most_bytes = max(bounds.most_bytes, put.bytes)
        bounds.allow_class(put.class, table)
      }
      :move(move) => bounds.allow_class(move.class, table)
      :read(_) | :delete(_) => {}
    }
  }

  bounds
}

fn Bounds.allow_class(edit self, name: Str, table: PriceTable) {
  class = table.find_class(name) else return  // The replay refuses this event.
  @highest_price = max(@highest_price, table.classes[class].per_gb_month.units)
}

// Whether it's a version that the object can have.
pub fn Bounds.contains(self, version: Tracked, scope: Scope) -> Bool {
  version.size <= @most_bytes
    and (scope.keeps_versions or version.status is not :retained)
    and scope.table.classes.get(version.class) is some(class)
    and class.per_gb_month.units <= @highest_price
}

// It's false only if the rule is for none of those versions. A rule that's for any of them is also
// for the largest size at the highest price.
pub fn Bounds.may_select(self, rule: Rule, scope: Scope) -> Bool {
  scope.matches(rule, @most_bytes)
    and (scope.keeps_versions or not rule.old)
    and scope.target_price(rule) < @highest_price
}
