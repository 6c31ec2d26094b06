// Survey staff count the people who found a station empty or full, whom no dock can report.
import json { Json }
import sql { Row }
import server/db { Page, Tx }
import server/http { MaybeStaff, Staff }
import server/verbs { Verbs }
import ./access { Bearer, Surveyor }
import ./demand { People, Wanted }
import ./movements
import ./options { Only, Paging }
import ./stations

pub fn add_routes(edit router: http.Router<Bearer>) {
  router.query("GET /stations/:id/turned-away", list_counts)
  router.change("POST /stations/:id/turned-away", save_count)
}

data Count is Json, Row { at: Moment, wanted: Wanted, people: People }

data Sender { id: Int, name: Text }

// `sent_by` is null for a count from before senders were kept, and left out where it's hidden.
data CountView { at: Moment, wanted: Wanted, people: People, sent_by: Sender?? }
CountView is Json { writes_null = true }

fn Count.view(self, sent_by: Sender??) -> CountView {
  CountView { at: @at, wanted: @wanted, people: @people, sent_by }
}

data SentCount is Row { count: Count, sender_id: Int?, sender_name: Text? }

fn SentCount.sender(self) -> Sender? { Sender { id: try @sender_id, name: try @sender_name } }

fn sent_counts(planner: Staff<Bearer>, station_id: Int) -> sql.Rows<SentCount> {
  """
    select at, wanted, people, account.id as sender_id, account.name as sender_name
    from {access.counts()} left join {access.accounts(planner)} on account.id = sent_by
    where station_id = {station_id}
    """
}

fn list_counts(
  reader: MaybeStaff<Bearer>,
  edit tx: Tx,
  id: Int,
  _: Only<Paging>,
  paging: Paging,
) -> Page<CountView> {
  // Only planners can tell who has an account, so nobody else is shown a sender.
  claim if succeeds {
    every shown in result.items { (shown.sent_by is none) == (reader.staff is none) }
  }

  stations.check_exists(edit tx, id)
  if reader.staff is some(planner) {
    sent = tx.page<SentCount>(sent_counts(planner, id), "at desc, wanted desc", paging.page())
    items = sent.items.map(each => each.count.view(some(each.sender())))
    return Page { items, next: sent.next }
  }

  page = tx.page<Count>(
    access.counts().where("station_id = {id}"),
    "at desc, wanted desc",
    paging.page(),
  )
  Page { items: page.items.map(count => count.view(none)), next: page.next }
}

// A second count for the same moment replaces the first. So one that's sent twice counts once, and
// a mistake can be corrected.
fn save_count(surveyor: Surveyor, edit tx: Tx, id: Int, count: Count) -> Count {
  stations.check_exists(edit tx, id)
  movements.check_has_happened(count.at)
  tx.execute("""
    insert into {access.counts_for(surveyor)} (station_id, at, wanted, people, sent_by)
    values ({id}, {count.at}, {count.wanted}, {count.people}, {surveyor.account_id})
    on conflict (station_id, at, wanted)
      do update set people = excluded.people, sent_by = excluded.sent_by
    """)
  count
}
