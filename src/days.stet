// The city's days. One runs from 05:00 to 05:00 on its clocks, so that the vans have finished when
// it begins, and a ride home after midnight belongs to the evening before.
import json { Json }
import sql { Row }
import time { Date, TimeOfDay }
import zone { LocalTime, Zone }

const morning = TimeOfDay { hour: 5, minute: 0, second: 0, ms: 0 }
const days_looked_back = 28

// Days of the same kind are comparable.
pub type Kind = working | rest
pub Kind is Json
pub Kind is Row

pub fn usual_kind(date: Date) -> Kind {
  if date.weekday() <= 5 { :working } else { :rest }
}

// Only for dates near the server's own clock.
pub fn shifted(date: Date, by_days: Int) -> Date {
  date.plus_days(by_days) else panic("the clock is between the years 1 and 9998")
}

pub fn start_of(city: Zone, date: Date) -> Moment {
  match city.to_moment(LocalTime { date, time: morning }) {
    :unique(at) | :ambiguous(at, _) | :skipped(_, at) => at
  }
}

pub fn day_of(city: Zone, at: Moment) -> Date {
  date = city.to_local(at).date
  if at >= start_of(city, date) { date } else { shifted(date, -1) }
}

// The days that may be replayed, oldest first. Today isn't one, since it would be missing its end.
pub fn recent(today: Date) -> List<Date> {
  shifted(today, -days_looked_back).through(shifted(today, -1))
}
