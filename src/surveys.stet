// Survey staff count the people who found a station empty or full, whom no dock can report.
import json { Json }
import sql { Row }
import server/db { Page, Tx }
import server/http { SignedIn }
import server/verbs { Verbs }
import ./access { Surveyor }
import ./database { Paging }
import ./demand { People, Wanted }
import ./movements
import ./stations

pub fn add_routes(edit router: http.Router<Text>) {
  router.query("GET /stations/:id/turned-away", list_counts)
  router.change("POST /stations/:id/turned-away", save_count)
}

data Count is Json, Row { at: Moment, wanted: Wanted, people: People }

fn list_counts(_: SignedIn<Text>, edit tx: Tx, id: Int, paging: Paging) -> Page<Count> {
  stations.check_exists(edit tx, id)
  tx.page<Count>(access.counts().where("station_id = {id}"), "at desc, wanted desc", paging.page())
}

// A second count for the same moment replaces the first. So one that's sent twice counts once, and
// a mistake can be corrected.
fn save_count(surveyor: Surveyor, edit tx: Tx, id: Int, count: Count) -> Count {
  stations.check_exists(edit tx, id)
  movements.check_has_happened(count.at)
  tx.execute("""
    insert into {access.counts_for(surveyor)} (station_id, at, wanted, people)
    values ({id}, {count.at}, {count.wanted}, {count.people})
    on conflict (station_id, at, wanted) do update set people = excluded.people
    """)
  count
}
