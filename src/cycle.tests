fn dates(month: Str, billing_day: Int) -> Text {
  cycle = Cycle(YearMonth.parse(month) else panic("it's a month"), billing_day)
  "{cycle.first_day} to {cycle.last_day}"
}

test "day 1 gives the calendar month" {
  expect dates("2026-11", 1) == "2026-11-01 to 2026-11-30"
  expect dates("2028-02", 1) == "2028-02-01 to 2028-02-29"
}

test "a cycle ends on the day before the next billing day" {
  expect dates("2026-11", 2) == "2026-11-02 to 2026-12-01"
  expect dates("2026-12", 15) == "2026-12-15 to 2027-01-14"
}

test "a short month starts on its last day, and leaves no day out" {
  expect dates("2027-01", 31) == "2027-01-31 to 2027-02-27"
  expect dates("2027-02", 31) == "2027-02-28 to 2027-03-30"
  expect dates("2027-03", 31) == "2027-03-31 to 2027-04-29"
  expect dates("2027-04", 31) == "2027-04-30 to 2027-05-30"
  expect dates("2028-02", 30) == "2028-02-29 to 2028-03-29"
  expect dates("2100-02", 29) == "2100-02-28 to 2100-03-28"
}

test "each period ends where the next starts, for every billing day" {
  months = YearMonth { year: 2027, month: 1 }.through(YearMonth { year: 2028, month: 3 })
  for billing_day in 1..=31 {
    for i in 1..months.size {
      expect Cycle(months[i - 1], billing_day).period().until
        == Cycle(months[i], billing_day).period().from
    }
  }
}

test "a billing day is from 1 to 31" {
  day = each(Int.min_value(), -1, 0, 32, Int.max_value())
  expect dates("2026-11", day) fails :out_of_range(_)
}

test "a cycle can reach either end of the calendar, but not pass it" {
  expect dates("0000-01", 1) == "0000-01-01 to 0000-01-31"
  expect dates("0000-01", 2) == "0000-01-02 to 0000-02-01"
  expect dates("9999-11", 31) == "9999-11-30 to 9999-12-30"
  expect dates("9999-12", 1) == "9999-12-01 to 9999-12-31"
  expect dates("9999-12", each(2, 31)) fails :ends_after_9999(_)
}
