// Reads what riders wanted at a station on the recent days.
import error
import json { Json }
import settings
import sql { Row }
import time { Date }
import zone { Zone }
import server/db { Tx }
import ./access
import ./calendar
import ./days { Kind }
import ./demand { Day, People, Visit, Wanted, max_entries }

pub data PastDay { date: Date, kind: Kind, from: Moment, until: Moment }

fn today() -> Date { days.day_of(settings.Given<Zone>.get(), Clock.now()) }

pub fn recent_days(edit tx: Tx) -> List<PastDay> {
  city = settings.Given<Zone>.get()
  calendar.look_up(edit tx, days.recent(today())).map(entry => PastDay {
    date: entry.date,
    kind: entry.kind,
    from: days.start_of(city, entry.date),
    until: days.start_of(city, days.shifted(entry.date, 1)),
  })
}

// The day that's being prepared for, and the days to replay for it.
pub data Morning { date: Date, kind: Kind, comparable: List<PastDay> }

// With no date, that's the next day to begin.
pub fn morning(edit tx: Tx, wanted: Date?) -> Morning {
  date = wanted else days.shifted(today(), 1)
  if date.is_before(today()) {
    fail error.bad_request("that day is over", code: "day_is_over")
  }

  kind = calendar.look_up(edit tx, [date])[0].kind
  Morning { date, kind, comparable: recent_days(edit tx).filter(day => day.kind == kind) }
}

pub data MorningView is Json { date: Date, kind: Kind, days_replayed: List<Date> }

pub fn Morning.view(self) -> MorningView {
  MorningView { date: @date, kind: @kind, days_replayed: @comparable.map(day => day.date) }
}

data TimedVisit is Row { at: Moment, wanted: Wanted, people: People }

// What's replayed for a station. `days` has the visits on each day that was asked for, and none on
// one that's left out, so that it adds no riders and no failures.
pub data History { days: List<Day>, left_out: List<Date> }

// Everyone who came on the days that are replayed.
pub fn History.riders(self) -> Int { @days.sum(day => day.sum(visit => Int(visit.people))) }

// A station's visits on each of `past`, which is oldest first. They're the rides and the people who
// were turned away. Van moves are left out, since no rider asked for those.
pub fn visits(edit tx: Tx, station_id: Int, past: [PastDay]) -> History {
  (starts, ends) = (past.map(day => day.from), past.map(day => day.until))

  // This many show that a day is over the limit, so no more are read, however many it has. Each
  // table has its own `order by` and `limit`, or Postgres would go through all of the day's rows.
  enough = max_entries + 1

  // At the same instant, those who want a dock go first.
  timed = tx.all<TimedVisit>("""
    select entry.*
    from unnest({starts}::timestamptz[], {ends}::timestamptz[]) day (starts, ends), lateral (
      (select at, case kind when 'return' then 'dock' else 'bicycle' end as wanted, 1 as people
        from {access.movements()}
        where station_id = {station_id} and van_id is null and at >= day.starts and at < day.ends
        order by at limit {enough})
      union all
      (select at, wanted, people from {access.counts()}
        where station_id = {station_id} and at >= day.starts and at < day.ends
        order by at limit {enough})
      limit {enough}) entry
    order by at, wanted desc
    """)

  by_day(past, timed)
}

fn TimedVisit.visit(self) -> Visit { Visit { wanted: @wanted, people: @people } }

spec fn is_in_order(timed: [TimedVisit]) -> Bool {
  every i in 0..timed.size, j in i..timed.size { timed[i].at <= timed[j].at }
}

spec fn entries_on(day: PastDay, timed: [TimedVisit]) -> [TimedVisit] {
  timed.filter(each => day.from <= each.at < day.until)
}

fn by_day(past: [PastDay], timed: [TimedVisit]) -> History {
  // The days that are listed are just those with over 10,000 entries, in the order given.
  claim if is_in_order(timed) {
    result.left_out == past.filter(day => entries_on(day, timed).size > 10_000).map(day => day.date)
  }

  // Those have no visits, and every other day has all of its own and no others.
  claim result.days.size == past.size
  claim if is_in_order(timed) {
    every i, day in past {
      if entries_on(day, timed).size > 10_000 {
        result.days[i].is_empty()
      } else {
        result.days[i] == entries_on(day, timed).map(each => each.visit())
      }
    }
  }

  var days = List<Day>(), left_out = List<Date>()
  for day in past {
    entries = timed_on(day, timed)
    if entries.size > max_entries {
      days.push([])
      left_out.push(day.date)
    } else {
      days.push(entries.map(each => each.visit()))
    }
  }

  History { days, left_out }
}

fn timed_on(day: PastDay, timed: [TimedVisit]) -> [TimedVisit] {
  claim if is_in_order(timed) { result == entries_on(day, timed) }

  from = timed.partition_point(each => each.at < day.from)
  until = timed.partition_point(each => each.at < day.until)
  timed[from..until]
}
