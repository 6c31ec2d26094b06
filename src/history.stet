// Reads what riders wanted at a station on the recent days.
import error
import json { Json }
import settings
import sql { Row }
import time { Date }
import zone { Zone }
import server/db { Tx }
import ./access
import ./calendar
import ./days { Kind }
import ./demand { Day, People, Visit, Wanted }

pub data PastDay { date: Date, kind: Kind, from: Moment, until: Moment }

fn today() -> Date { days.day_of(settings.Given<Zone>.get(), Clock.now()) }

pub fn recent_days(edit tx: Tx) -> List<PastDay> {
  city = settings.Given<Zone>.get()
  calendar.look_up(edit tx, days.recent(today())).map(entry => PastDay {
    date: entry.date,
    kind: entry.kind,
    from: days.start_of(city, entry.date),
    until: days.start_of(city, days.shifted(entry.date, 1)),
  })
}

// The day that's being prepared for, and the days to replay for it.
pub data Morning { date: Date, kind: Kind, comparable: List<PastDay> }

// With no date, that's the next day to begin.
pub fn morning(edit tx: Tx, wanted: Date?) -> Morning {
  date = wanted else days.shifted(today(), 1)
  if date.is_before(today()) {
    fail error.bad_request("that day is over", code: "day_is_over")
  }

  kind = calendar.look_up(edit tx, [date])[0].kind
  Morning { date, kind, comparable: recent_days(edit tx).filter(day => day.kind == kind) }
}

pub data MorningView is Json { date: Date, kind: Kind, days_replayed: List<Date> }

pub fn Morning.view(self) -> MorningView {
  MorningView { date: @date, kind: @kind, days_replayed: @comparable.map(day => day.date) }
}

data TimedVisit is Row { at: Moment, wanted: Wanted, people: People }

// A station's visits on each of `past`, which is oldest first. They're the rides and the people who
// were turned away. Van moves are left out, since no rider asked for those.
pub fn visits(edit tx: Tx, station_id: Int, past: [PastDay]) -> List<Day> {
  first = past.first() else return []
  last = past[past.size - 1]

  // At the same instant, those who want a dock go first.
  timed = tx.all<TimedVisit>("""
    select at, case kind when 'return' then 'dock' else 'bicycle' end as wanted, 1 as people
    from {access.movements()}
    where station_id = {station_id} and van_id is null and at >= {first.from} and at < {last.until}
    union all
    select at, wanted, people from {access.counts()}
    where station_id = {station_id} and at >= {first.from} and at < {last.until}
    order by at, wanted desc
    """)

  past.map(day => visits_on(day, timed))
}

fn TimedVisit.visit(self) -> Visit { Visit { wanted: @wanted, people: @people } }

fn visits_on(day: PastDay, timed: [TimedVisit]) -> Day {
  // If they come in order, the day gets all of its own visits and no others.
  claim if every i in 0..timed.size, j in i..timed.size { timed[i].at <= timed[j].at } {
    result == timed.filter(each => day.from <= each.at < day.until).map(each => each.visit())
  }

  from = timed.partition_point(each => each.at < day.from)
  until = timed.partition_point(each => each.at < day.until)
  timed[from..until].map(each => each.visit())
}
