// The station's calendar. A week ends at midnight in Paris, wherever its listeners are.
import time
import tzdata
import zone { Zone }

fn clocks() -> Zone { tzdata.load("Europe/Paris") else panic("tzdata has Paris") }

pub fn day_of(moment: Moment) -> time.Date { clocks().to_local(moment).date }

pub fn days_after(day: time.Date, count: Int) -> time.Date {
  day.plus_days(count) else panic("the days in use are near today")
}

pub fn end_of(day: time.Date) -> Moment { clocks().start_of_day(days_after(day, 1)) }

test "a day ends at midnight in Paris, in winter and on the day that summer time begins" {
  expect "{end_of(time.Date { year: 2027, month: 3, day: 27 })}" == "2027-03-27T23:00:00.000Z"
  expect "{end_of(time.Date { year: 2027, month: 3, day: 28 })}" == "2027-03-28T22:00:00.000Z"
}
