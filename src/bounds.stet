// What can be told of all an object's versions before its history is replayed.
import ./history { Event }
import ./prices { Count, PriceTable }

pub data Bounds {
  most_versions: Size = 0,
  most_bytes: Count = 0,
  highest_price: Int = 0,  // For storage, in a Price's units.
}

// They hold under any lifecycle rules, since those upload nothing and only move to lower prices.
pub fn Bounds.of(events: [Event], table: PriceTable) -> Bounds {
  var bounds = Bounds {}
  for event in events {
    match event {
      :put(put) => {
        bounds.most_versions += 1
        bounds.most_bytes = max(bounds.most_bytes, put.bytes)
        bounds.allow_class(put.class, table)
      }
      :move(move) => bounds.allow_class(move.class, table)
      :read(_) | :delete(_) => {}
    }
  }

  bounds
}

fn Bounds.allow_class(edit self, name: Str, table: PriceTable) {
  class = table.find_class(name) else return  // The replay refuses this event.
  @highest_price = max(@highest_price, table.classes[class].per_gb_month.units)
}
