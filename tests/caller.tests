// A caller can name the types that a bill and its refusals are made of.
import json
import storage_bill {
  BadEvent, Charge, Costlier, History, Line, Mistake, Money, Object, RepeatedKey,
}
import ./helpers { bill_for, bill_of, delete, get, move, put }

test "a caller can build each kind of event, and read the lines and the named objects" {
  bill = bill_for([
    put("10-23", 73),
    move("11-01", "archive"),
    get("11-02", internal: true),
    delete("11-11"),
  ])

  line: Line = bill.lines[1]
  expect line.item == :class("archive", Charge.early_removal) and "{line.amount}" == "0.77"
  total: Money = bill.total
  expect "{total}" == "3.06"
  named: Costlier = bill.costlier[0]
  expect named.better_class == "standard" and named.better_cost.to_fixed(7) == "0.5520004"
}

test "a caller can tell the refusals apart" {
  unused = Object { key: "a", events: [] }
  expect bill_of(History { objects: [unused, unused] }) fails RepeatedKey { key: "a" }
  expect bill_for([delete("11-01")]) fails BadEvent {
    key: "a",
    number: 1,
    mistake: Mistake.no_current_version,
  }

  expect History.from_json("[]") fails json.Error { .. }
}
