// Docks report departures and returns.
import json { Json }
import server/db { Tx }
import server/http
import server/verbs { Verbs }
import ./access { Bearer, Dock }
import ./movements { BicycleNumber, Movement, Recorded }

pub fn add_routes(edit router: http.Router<Bearer>) {
  router.with(http.Options { max_body: 1 << 20 }, group => group.change("POST /rides", report))
}

type Kind = departure | ride_end
Kind is Json { ride_end as "return" }

data Report { station_id: Int, bicycle: BicycleNumber, kind: Kind, at: Moment }
type Reports = List<Report> where it.size <= 1000
data Batch is Json { reports: Reports }

fn Report.movement(self) -> Movement {
  kind: movements.Kind = match @kind {
    :departure => :departure
    :ride_end => :ride_end
  }

  Movement { bicycle: @bicycle, at: @at, kind, station_id: @station_id, van_id: none }
}

fn report(dock: Dock, edit tx: Tx, batch: Batch) -> Recorded {
  ledger = access.ledger_for_rides(dock.hold(edit tx))
  movements.record(edit tx, ledger, batch.reports.map(each => each.movement()))
}
