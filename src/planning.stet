// What the programmer sees of the week that's open and the one that comes next.
import time
import server/backend { Now, Staff }
import ./paris
import ./state { State }
import ./weeks { WeekDates }

pub data OpenWeek { dates: WeekDates, titles: List<Text>, turnout: Int }

pub data Planning { open_week: OpenWeek?, next_number: Int, today: time.Date }

export query overview(_: Staff, db: State, now: Now) -> Planning {
  Planning { open_week: current_week(db), next_number: db.next_week(), today: paris.day_of(now) }
}

fn current_week(db: State) -> OpenWeek? {
  number = db.latest_week()
  week = try db.weeks.get(number)
  if week.is_closed { return none }
  OpenWeek {
    dates: weeks.dates_of(number, week),
    titles: week.songs.map(id => Text(db.listed_song(id).name_in(number).title)),
    turnout: db.turnout(number),
  }
}
