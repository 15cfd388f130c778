// The objects that cost more in a cheaper class, and how the reports show them.
import json
import storage_bill { Event, History, Object, Put, Read }
import ./helpers { bill_for, bill_of, delete, example_history, get, midnight, move, put, summary }

// Returns the named objects' headings and rows. Each object is named, in the order of the keys.
fn named_rows(keys: [Text]) -> List<Text> {
  upload = Event.put(Put { at: midnight("11-01"), bytes: 10, class: "archive" })
  bill = bill_of(History { objects: keys.map(key => Object { key, events: [upload] }) })
  storage_bill.render_text(bill).lines().last_items(keys.size + 1).map(row => Text(row))
}

test "a class isn't tried unless a cheaper one was billed in the month" {
  bill = bill_for([put("01-01", 730, "archive"), move("10-31", "infrequent"), delete("11-06")])
  expect summary(bill)
    == ["infrequent storage 120 (1.50)", "infrequent early_removal 576 (7.20)", "total 8.70"]

  [named] = bill.costlier else panic("one object is named")
  expect named.better_class == "standard" and named.better_cost.to_fixed(8) == "2.76000000"
}

test "a costly version isn't named if an old one saves more" {
  reads = Event.read(Read { at: midnight("11-02"), count: 100, internal: true })
  events = [put("11-01", 1, "archive"), reads]
  alone = bill_for(events, keeps_versions: true)
  [named] = alone.costlier else panic("one object is named")
  expect "{alone.total}" == "3.00" and named.better_class == "standard"
  expect named.cost.to_fixed(8) == "3.00496521" and named.better_cost.to_fixed(8) == "0.02272993"

  with_old = bill_for([put("01-01", 730, "archive")] + events, keeps_versions: true)
  expect "{with_old.total}" == "5.88" and with_old.costlier.is_empty()
}

test "a named object's better cost and extra cost add up to its cost" {
  named = bill_of(History.from_json(example_history)).costlier
  expect named.size == 3
  for found in named {
    expect found.better_cost.add(found.extra) == found.cost
    expect found.better_cost != found.cost
  }
}

test "an object that the archive has saved money is still named, and its costs to date show that" {
  bill = bill_for([put("08-04", 1_024, "archive"), delete("11-01")])
  named = json.parse(storage_bill.render_json(bill)).at("costlier").item(0)
  expect named.at("better_class").text() == "standard"
  expect named.at("cost").text() == "0.134663013699"
  expect named.at("better_cost").text() == "0.000000000000"
  expect named.at("cost_to_date").text() == "12.119691232877"
  expect named.at("better_cost_to_date").text() == "68.913802260274"
}

test "costs to date stop at the end of the billed month" {
  reads = ["11-10", "11-10", "12-01", "12-01"].map(date => get(date, internal: true))
  text = storage_bill.render_text(bill_for([put("10-01", 730, "infrequent")] + reads))
  expect text.lines().last_items(2) == [
    "Object  In                 Cost      To date  Better in         Cost      To date  Because of",
    "a       infrequent  23.60000200  32.90001200  standard   16.56000080  33.67200580  "
      + "reads, retrieval",
  ]
}

test "the text bill tells keys apart that differ by a space, a control character or quotes" {
  rows = named_rows(["a", "a ", "a\t", "a\n", "", `"a"`, `a b\c`])
  expect rows.map(row => Text(row[..16])) == [
    `Object   In     `,
    `a        archive`,
    `"a "     archive`,
    `"a\t"    archive`,
    `"a\n"    archive`,
    `""       archive`,
    `"\"a\""  archive`,
    `a b\c    archive`,
  ]
}

test "a row is lined up only if its key takes at most 120 bytes, with its quotes" {
  fits = "k".repeat(117) + " "
  expect named_rows(["a", fits]).map(row => Text(row[..129]))
    == ["Object".pad_end(120) + "  In     ", "a".pad_end(120) + "  archive", "\"{fits}\"  archive"]

  too_long = "k" + fits
  rows = named_rows(["a", too_long])
  expect rows[0].starts_with("Object  In") and rows[1].starts_with("a       archive")
  expect rows[2].starts_with("\"{too_long}\"  archive")
}
