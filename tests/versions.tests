// Overwrites, rollbacks, and deletes that find nothing to delete.
import storage_bill { BadEvent, Event, Read }
import ./helpers { bill_for, delete, get, midnight, put, quantities, summary }

test "a put that's listed twice is billed as two uploads" {
  upload = put("11-01", 730, "archive")
  bill = bill_for([upload, upload])
  expect summary(bill)
    == ["archive storage 720 (2.88)", "archive early_removal 2160 (8.64)", "total 11.52"]
  expect quantities(bill, :writes) == ["2"]
  expect summary(bill_for([upload, upload], keeps_versions: true))
    == ["archive storage 720 (2.88)", "archive old_versions 720 (2.88)", "total 5.76"]
}

test "after a rollback, the version before is read and billed as storage" {
  events = [put("11-01", 730), put("11-11", 365), delete("11-21", version: 2), get("11-25")]
  expect summary(bill_for(events, keeps_versions: true)) == [
    "standard storage 600 (13.80)",
    "standard old_versions 240 (5.52)",
    "transfer from 100 GB 630 (56.70)",
    "total 76.02",
  ]
}

test "a version that comes back keeps its class and its minimum stay" {
  events = [
    put("11-01", 730, "infrequent"),
    put("11-06", 365),
    delete("11-11", version: 2),
    delete("11-21", version: 1),
  ]
  expect summary(bill_for(events, keeps_versions: true)) == [
    "standard storage 60 (1.38)",
    "infrequent storage 360 (4.50)",
    "infrequent old_versions 120 (1.50)",
    "infrequent early_removal 240 (3.00)",
    "total 10.38",
  ]
}

test "a version doesn't come back after a delete with no number" {
  events = [
    put("11-01", 730),
    put("11-06", 365),
    delete("11-11"),
    delete("11-11", version: 2),
    put("11-16", 365),
    delete("11-21", version: 3),
  ]
  expect summary(bill_for(events, keeps_versions: true))
    == ["standard storage 240 (5.52)", "standard old_versions 600 (13.80)", "total 19.32"]
  expect bill_for(events + [get("11-25")], keeps_versions: true) fails BadEvent { number: 7, .. }
}

test "a version comes back twice, past versions that were deleted" {
  events = [
    put("11-01", 730),
    put("11-03", 365),
    put("11-05", 365),
    delete("11-07", version: 2),
    delete("11-09", version: 3),
    put("11-21", 365),
    delete("11-26", version: 4),
  ]
  expect summary(bill_for(events, keeps_versions: true))
    == ["standard storage 588 (13.52)", "standard old_versions 288 (6.62)", "total 20.14"]
}

test "a repeated delete is free" {
  bill = bill_for([put("11-01", 730, "infrequent"), delete("11-11"), delete("11-12")])
  expect summary(bill)
    == ["infrequent storage 240 (3.00)", "infrequent early_removal 480 (6.00)", "total 9.00"]
  expect quantities(bill, :deletes) == ["1"]
}

test "a retried delete by number is free, if it's in order and the version was uploaded" {
  events = [put("11-01", 730, "infrequent"), put("11-06", 365), delete("11-11", version: 1)]
  bill = bill_for(events + [delete("11-12", version: 1)], keeps_versions: true)
  expect summary(bill) == [
    "standard storage 300 (6.90)",
    "infrequent storage 120 (1.50)",
    "infrequent old_versions 120 (1.50)",
    "infrequent early_removal 480 (6.00)",
    "total 15.90",
  ]
  expect quantities(bill, :deletes) == ["1"]

  wrong = each(delete("11-10", version: 1), delete("11-12", version: 3))
  expect bill_for(events + [wrong], keeps_versions: true) fails BadEvent { number: 4, .. }
}

test "a retried rollback leaves the version that came back" {
  deletes = ["11-21", "11-22"].map(date => delete(date, version: 2))
  events = [put("11-01", 730), put("11-11", 365)] + deletes + [get("11-25")]
  bill = bill_for(events, keeps_versions: true)
  expect summary(bill) == [
    "standard storage 600 (13.80)",
    "standard old_versions 240 (5.52)",
    "transfer from 100 GB 630 (56.70)",
    "total 76.02",
  ]
  expect quantities(bill, :deletes) == ["1"]
}

test "a version that was overwritten can be deleted for free, but not read" {
  events = [put("11-01", 730), put("11-11", 365), delete("11-21", version: 1)]
  bill = bill_for(events)
  expect summary(bill) == ["standard storage 480 (11.04)", "total 11.04"]
  expect quantities(bill, :deletes).is_empty()

  late = Event.read(Read { at: midnight("11-22"), version: 1 })
  expect bill_for(events + [late]) fails BadEvent { number: 4, .. }
}

test "a history can't begin with a delete" {
  expect bill_for([delete("11-01"), put("11-02", 730)]) fails BadEvent { number: 1, .. }
}
