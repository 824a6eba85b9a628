// How a week is named.
import locale
import messages
import time
import ../../src/weeks { WeekDates }

table Say               | text: Literal? {
  week(number: Int)     | `Week {number}`
  open_until(day: Text) | `Open until midnight on {day}, Paris time`
}

Say is translated

pub fn week_name(number: Int) -> Text { say(:week(number)) }

pub fn week_days(dates: WeekDates) -> Text {
  if dates.first_day == dates.last_day { return locale.date(dates.last_day) }
  "{locale.date(dates.first_day, :month_and_day)} – {locale.date(dates.last_day)}"
}

pub fn open_until(last_day: time.Date) -> Text { say(:open_until(locale.date(last_day, :full))) }
