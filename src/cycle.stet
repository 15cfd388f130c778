// Finds the days that a month's bill covers, from the customer's billing day.
import time { Date, YearMonth }
import ./versions { Period }

// Both of these days are billed.
pub data Cycle { first_day: Date, last_day: Date }
  where first_day.start_of_day() <= last_day.start_of_day()

// Why a billing day is refused. Each case holds the day.
pub type BadBillingDay = out_of_range(Int) | ends_after_9999(Int)

pub BadBillingDay is Shown {
  fn text(self) -> Text {
    match self {
      :out_of_range(day) => "billing_day must be 1 to 31, and not {day}"
      :ends_after_9999(day) => "with billing_day {day}, this bill would end after the year 9999"
    }
  }
}

pub fn Cycle.new(month: YearMonth, billing_day: Int) -> Cycle fails BadBillingDay {
  claim never panics
  claim succeeds == exists(month, billing_day)
  claim if succeeds {
    are_dates(result.first_day, result.last_day, month, billing_day)
  }

  if not (1 <= billing_day <= 31) { fail :out_of_range(billing_day) }
  first_day = start_in(month, billing_day)

  // This needs no next month, and December 9999 has none.
  if billing_day == 1 { return Cycle { first_day, last_day: month.last_day() } }

  // Adding a month to `first_day` would leave days on no bill, if this month was too short to have
  // the billing day.
  next = month.plus_months(1) else fail :ends_after_9999(billing_day)
  last_day = start_in(next, billing_day).plus_days(-1) else panic("a month comes before it")
  Cycle { first_day, last_day }
}

// It's the month's last day, if it has no such day.
fn start_in(month: YearMonth, billing_day: Int) -> Date { month.first_day().with_day(billing_day) }

// Days are in UTC.
pub fn Cycle.period(self) -> Period {
  Period { from: @first_day.start_of_day(), until: @last_day.start_of_day() + 24h }
}

pub spec fn exists(month: YearMonth, billing_day: Int) -> Bool {
  billing_day == 1 or (2 <= billing_day <= 31 and month != YearMonth { year: 9999, month: 12 })
}

// Whether these are the first and last days of the month's bill.
pub spec fn are_dates(first: Date, last: Date, month: YearMonth, billing_day: Int) -> Bool {
  months_later = (last.year - month.year) * 12 + last.month - month.month
  last_length = time.days_in_month(last.year, last.month)
  first.year == month.year
    and first.month == month.month
    and first.day == min(billing_day, time.days_in_month(month.year, month.month))
    and if billing_day == 1 {
      months_later == 0 and last.day == last_length
    } else {
      months_later == 1 and last.day == min(billing_day, last_length) - 1
    }
}

// Each moment is on just one bill, whatever the billing day is.
pub proof fn months_meet(month: YearMonth, next: YearMonth, billing_day: Int) {
  require next.year * 12 + next.month == month.year * 12 + month.month + 1
  require exists(next, billing_day)
  claim Cycle(month, billing_day) returns a
    and Cycle(next, billing_day) returns b
    and a.period().until == b.period().from
}

pub proof fn day_one_is_the_calendar_month(month: YearMonth) {
  claim Cycle(month, 1) returns days
    and days.period().from == month.first_day().start_of_day()
    and days.period().until.micros() - days.period().from.micros()
      == time.days_in_month(month.year, month.month) * 86_400_000_000
}
