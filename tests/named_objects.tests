// The objects that cost more in a cheaper class, and how the reports show them.
import json
import storage_bill { Event, History, Object, Put }
import ./helpers { bill_for, bill_of, delete, example_history, get, midnight, put }

test "a named object's better cost and extra cost add up to its cost" {
  named = bill_of(History.from_json(example_history)).costlier
  expect named.size == 3
  for found in named {
    expect found.better_cost.add(found.extra) == found.cost
    expect found.better_cost != found.cost
  }
}

test "an object that the archive has saved money is still named, and its costs to date show that" {
  bill = bill_for([put("08-04", 1_024, "archive"), delete("11-01")])
  named = json.parse(storage_bill.render_json(bill)).at("costlier").item(0)
  expect named.at("better_class").text() == "standard"
  expect named.at("cost").text() == "0.134663013699"
  expect named.at("better_cost").text() == "0.000000000000"
  expect named.at("cost_to_date").text() == "12.119691232877"
  expect named.at("better_cost_to_date").text() == "68.913802260274"
}

test "costs to date stop at the end of the billed month" {
  reads = ["11-10", "11-10", "12-01", "12-01"].map(date => get(date, internal: true))
  text = storage_bill.render_text(bill_for([put("10-01", 730, "infrequent")] + reads))
  expect text.lines().last_items(2) == [
    "Object  In                 Cost      To date  Better in         Cost      To date  Because of",
    "a       infrequent  23.60000200  32.90001200  standard   16.56000080  33.67200580  "
      + "reads, retrieval",
  ]
}

test "the text bill tells keys apart that differ by a space, a control character or quotes" {
  keys = ["a", "a ", "a\t", "a\n", "", `"a"`, `a b\c`]
  upload = Event.put(Put { at: midnight("11-01"), bytes: 10, class: "archive" })
  bill = bill_of(History { objects: keys.map(key => Object { key, events: [upload] }) })
  rows = storage_bill.render_text(bill).lines().last_items(8).map(row => Text(row[..16]))
  expect rows == [
    `Object   In     `,
    `a        archive`,
    `"a "     archive`,
    `"a\t"    archive`,
    `"a\n"    archive`,
    `""       archive`,
    `"\"a\""  archive`,
    `a b\c    archive`,
  ]
}
