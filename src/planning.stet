// What the programmer sees of the week that's open and the one that comes next.
import time
import server/backend { Now, Staff }
import ./paris
import ./state { State }
import ./weeks { WeekDates }

pub data OpenWeek { dates: WeekDates, song_count: Int, turnout: Int }

pub data Planning { open_week: OpenWeek?, next_number: Int, today: time.Date }

export query overview(_: Staff, db: State, now: Now) -> Planning {
  Planning { open_week: open_week(db), next_number: db.latest_week() + 1, today: paris.day_of(now) }
}

fn open_week(db: State) -> OpenWeek? {
  number = db.latest_week()
  week = try db.weeks.get(number)
  if week.is_closed { return none }
  OpenWeek {
    dates: weeks.dates_of(number, week),
    song_count: week.songs.size,
    turnout: db.turnout(number),
  }
}
