// Limits how far ahead an entry or a closing may be dated, which catches a mistyped year.
import error
import time { Date }

const most_days_ahead = 366

// Refuses a request whose `field` has a date that's too far ahead.
pub fn check_date(field: Str, date: Date) {
  today = time.date(Clock.now())
  if date.day_number() - today.day_number() > most_days_ahead {
    fail error.with_field(
      error.bad_request("can't be more than {most_days_ahead} days after today"),
      field,
    )
  }
}
