// Calls the library directly: 1,000 GB leave a 90-day class after 15 days.
import storage_bill { Bill, Delete, History, Object, PriceTable, Put, StorageClass, Tier }
import time

fn main() {
  table = PriceTable {
    currency: "USD",
    classes: [StorageClass { name: "archive", per_gb_month: 0.004, minimum_days: 90 }],
    transfer: [Tier { from_gb: 0, per_gb: 0.09 }],
  }

  month = time.YearMonth { year: 2026, month: 11 }
  start = month.first_day().start_of_day()
  backup = Object {
    key: "backup.tar",
    events: [
      :put(Put { at: start, bytes: 1_000 << 30, class: "archive" }),
      :delete(Delete { at: start + 24h * 15 }),
    ],
  }

  bill = Bill(table, History { objects: [backup] }, month)
  for line in bill.lines {
    if line.item is :class(_, charge) { Console.print("{charge.label}: {line.amount}") }
  }

  Console.print("total: {bill.total}")
}
