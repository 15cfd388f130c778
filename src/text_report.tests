import ./history { History, Object }
import ./samples { june, put, sample_table }

// Each object is named, for its padding, in the order of the keys.
fn report(keys: [Text]) -> Text {
  objects = keys.map(key => Object { key, events: [put(-9, 1_000, "cool")] })
  render(Bill(sample_table(), History { objects }, june))
}

test "a long key doesn't widen the other objects' rows" {
  long = "k".repeat(1_024)
  expect report(["a", long, "b"]).lines().last_items(4) == [
    "Object  In          Cost  Better in        Cost  Because of",
    "a       cool  0.00000128  hot        0.00000002  small-object padding",
    "{long}  cool  0.00000128  hot  0.00000002  small-object padding",
    "b       cool  0.00000128  hot        0.00000002  small-object padding",
  ]
}
