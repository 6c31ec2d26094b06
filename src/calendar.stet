// Which kind of day each date is. Planners mark the exceptions, such as public holidays.
import json { Json }
import sql { Row }
import time { Date }
import server/db { Tx }
import server/http { SignedIn }
import server/verbs { Verbs }
import ./access { Bearer, Planner }
import ./days { Kind }

pub fn add_routes(edit router: http.Router<Bearer>) {
  router.query("GET /calendar/:date", show_date)
  router.change("PUT /calendar/:date", mark_date)
}

pub data Entry is Json, Row { date: Date, kind: Kind }

pub fn look_up(edit tx: Tx, dates: [Date]) -> List<Entry> {
  marked = tx.all<Entry>("select * from {access.calendar()} where date = any({dates}::date[])")
  dates.map(date => {
    marked.first_where(entry => entry.date == date) else Entry { date, kind: days.usual_kind(date) }
  })
}

fn show_date(_: SignedIn<Bearer>, edit tx: Tx, date: Date) -> Entry { look_up(edit tx, [date])[0] }

data Marking is Json { kind: Kind }

fn mark_date(planner: Planner, edit tx: Tx, date: Date, new: Marking) -> Marking {
  tx.execute("""
    insert into {access.calendar_for(planner)} (date, kind) values ({date}, {new.kind})
    on conflict (date) do update set kind = excluded.kind
    """)
  new
}
