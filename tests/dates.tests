// Which days a bill covers, and what falls in them.
import json
import storage_bill { BadBillingDay, Bill, Event, History, Object }
import ./helpers {
  activities, bill_of, cool, delete, example_history, expire, get, put, quantities, summary,
}

const example_text: Str = embed "../examples/bill.txt"
const example_json: Str = embed "../examples/bill.json"

fn from_day(billing_day: Int, take events: List<Event>) -> History {
  History { objects: [Object { key: "a", events }], billing_day }
}

// Reads a history of one put from JSON, so that its time can be any that a file could have.
fn put_at(timestamp: Str, bytes: Int) -> History {
  event = `{"op": "put", "class": "standard", "at": "` + timestamp + `", "bytes": ` + "{bytes}}"
  History.from_json(`{"objects": [{"key": "a", "events": [` + event + "]}]}")
}

fn dates(bill: Bill) -> Text { "{bill.first_day} to {bill.last_day}" }

test "a bill runs from the billing day into the next month" {
  objects = ["10-01", "12-10"].map(date => Object { key: date, events: [put(date, 730)] })
  bill = bill_of(History { objects, billing_day: 15 })
  expect dates(bill) == "2026-11-15 to 2026-12-14"
  expect summary(bill) == ["standard storage 840 (19.32)", "total 19.32"]
  expect storage_bill.render_text(bill).lines()[0]
    == "Storage bill for 2026-11 (2026-11-15 to 2026-12-14), in USD"
  expect storage_bill.render_json(bill)
    .starts_with(`{"month":"2026-11","first_day":"2026-11-15","last_day":"2026-12-14",`)
}

test "a bill from 28 February includes a leap day" {
  bill = bill_of(from_day(28, [put("10-01", 730)]), "2028-02")
  expect dates(bill) == "2028-02-28 to 2028-03-27"
  expect summary(bill) == ["standard storage 696 (16.01)", "total 16.01"]
}

test "a bill can start on the last day of a year" {
  bill = bill_of(from_day(31, [put("10-01", 730)]), "2026-12")
  expect dates(bill) == "2026-12-31 to 2027-01-30"
  expect summary(bill) == ["standard storage 744 (17.11)", "total 17.11"]
}

test "with day 1, or no billing day, only a caller gets the dates" {
  field = each("", `"billing_day": 1, `)
  bill = bill_of(History.from_json(example_history.replace(`"objects"`, field + `"objects"`)))
  expect dates(bill) == "2026-11-01 to 2026-11-30" and "{bill.total}" == "118.79"
  expect storage_bill.render_text(bill) == example_text
  expect storage_bill.render_json(bill) == example_json
}

test "there's no bill for an invalid billing day, or past the year 9999" {
  expect bill_of(History { objects: [], billing_day: 0 }) fails BadBillingDay.out_of_range(0)
  expect bill_of(History { objects: [], billing_day: 32 }) fails BadBillingDay.out_of_range(32)
  expect History.from_json(`{"objects": [], "billing_day": 1.5}`) fails json.Error {
    path: "billing_day",
    ..,
  }

  expect dates(bill_of(from_day(1, []), "9999-12")) == "9999-12-01 to 9999-12-31"
  expect bill_of(from_day(2, []), "9999-12") fails BadBillingDay.ends_after_9999(2)
}

test "a delete at midnight on the billing day is on the bill that starts then" {
  history = from_day(15, [put("12-05", 730, "infrequent"), delete("12-15")])
  expect summary(bill_of(history)) == ["infrequent storage 240 (3.00)", "total 3.00"]

  next = bill_of(history, "2026-12")
  expect dates(next) == "2026-12-15 to 2027-01-14"
  expect summary(next) == ["infrequent early_removal 480 (6.00)", "total 6.00"]
}

test "the tiers start again on the billing day, and not on the first" {
  history = from_day(15, [put("11-01", 73), get("11-14"), get("11-20"), get("12-10")])
  expect summary(bill_of(history))
    == ["standard storage 72 (1.66)", "transfer from 100 GB 46 (4.14)", "total 5.80"]
}

test "the rules' totals and the named objects go by the billing day" {
  bill = bill_of(History { ..from_day(15, [put("11-01", 730)]), lifecycle: [cool(30), expire(35)] })
  expect summary(bill) == [
    "standard storage 384 (8.83)",
    "infrequent storage 120 (1.50)",
    "infrequent early_removal 600 (7.50)",
    "total 17.83",
  ]
  expect activities(bill) == ["cool 1 783831531520 (0.00)", "expire 1 783831531520 (7.50)"]

  [named] = bill.costlier else panic("one object is named")
  costs = [named.cost, named.better_cost, named.cost_to_date, named.better_cost_to_date]
  expect named.better_class == "standard"
  expect costs.map(cost => cost.to_fixed(8))
    == ["17.83201000", "11.59200000", "25.56001500", "19.32000500"]
}

test "a time's digits past the microsecond are dropped, and not rounded into the next month" {
  bill = bill_of(put_at("2026-11-30T23:59:59.9999999Z", 3_600_000_000))
  line = json.parse(storage_bill.render_json(bill)).at("lines").item(0)
  expect ["charge", "quantity", "unit"].map(name => line.at(name).text())
    == ["storage", "1", "byte_hours"]
  expect quantities(bill, :writes) == ["1"]
}

test "a leap second belongs to the next day" {
  history = put_at("2016-12-31T23:59:60Z", 730 << 30)
  expect bill_of(history, "2016-12").lines.is_empty()

  next = bill_of(history, "2017-01")
  expect summary(next) == ["standard storage 744 (17.11)", "total 17.11"]
  expect quantities(next, :writes) == ["1"]
}
