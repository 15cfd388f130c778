// Finds the days that a month's bill covers, from the customer's billing day.
import time { Date, YearMonth }
import ./versions { Period }

// Both of these days are billed.
pub data Cycle { first_day: Date, last_day: Date }

// Why a billing day is refused. Each case holds the day.
pub type BadBillingDay = out_of_range(Int) | ends_after_9999(Int)

pub BadBillingDay is Shown {
  fn text(self) -> Text {
    match self {
      :out_of_range(day) => "billing_day must be 1 to 31, and not {day}"
      :ends_after_9999(day) => "with billing_day {day}, this bill would end after the year 9999"
    }
  }
}

pub fn Cycle.new(month: YearMonth, billing_day: Int) -> Cycle fails BadBillingDay {
  if not (1 <= billing_day <= 31) { fail :out_of_range(billing_day) }
  first_day = start_in(month, billing_day)

  // This needs no next month, and December 9999 has none.
  if billing_day == 1 { return Cycle { first_day, last_day: month.last_day() } }

  // Adding a month to `first_day` would leave days on no bill, if this month was too short to have
  // the billing day.
  next = month.plus_months(1) else fail :ends_after_9999(billing_day)
  last_day = start_in(next, billing_day).plus_days(-1) else panic("a month comes before it")
  Cycle { first_day, last_day }
}

// It's the month's last day, if it has no such day.
fn start_in(month: YearMonth, billing_day: Int) -> Date { month.first_day().with_day(billing_day) }

// Days are in UTC.
pub fn Cycle.period(self) -> Period {
  Period { from: @first_day.start_of_day(), until: @last_day.start_of_day() + 24h }
}
