// Each station's target for a morning.
import json { Json }
import time { Date }
import server/db { Tx }
import server/http { SignedIn }
import server/verbs { Verbs }
import ./database { Paging }
import ./history { Morning, MorningView }
import ./replay
import ./stations { Station }

pub fn add_routes(edit router: http.Router<Text>) {
  router.with(history.replay_limits, group => {
    group.query("GET /targets", list_targets)
    group.query("GET /stations/:id/target", show_target)
  })
}

data Target is Json {
  station_id: Int,
  name: Text,
  available: Int,
  broken: Int,
  target: Int,
  riders: Int,  // in the whole replay, so with none the target rests on nothing
  failures_if_left: Int,
  failures_at_target: Int,
  failures_by_level: List<Int>,
}

fn target_of(edit tx: Tx, station: Station, morning: Morning) -> Target {
  (stock, past) = (station.stock(), history.visits(edit tx, station.id, morning.comparable))
  outlook = replay.outlook(stock, past)
  Target {
    station_id: station.id,
    name: station.name,
    available: stock.available,
    broken: stock.broken,
    target: outlook.target,
    riders: past.sum(day => day.sum(visit => Int(visit.people))),
    failures_if_left: outlook.failures[stock.available],
    failures_at_target: outlook.failures[outlook.target],
    failures_by_level: outlook.failures,
  }
}

data When is http.Query { date: Date? = none }

data OneTarget is Json { morning: MorningView, station: Target }

fn show_target(_: SignedIn<Text>, edit tx: Tx, id: Int, when: When) -> OneTarget {
  station = stations.find(edit tx, id)
  morning = history.morning(edit tx, when.date)
  OneTarget { morning: morning.view(), station: target_of(edit tx, station, morning) }
}

data Targets { morning: MorningView, items: List<Target>, next: Text? }
Targets is Json { writes_null = true }

fn list_targets(_: SignedIn<Text>, edit tx: Tx, when: When, paging: Paging) -> Targets {
  morning = history.morning(edit tx, when.date)
  page = tx.page<Station>(stations.rows(), "id", paging.page())
  items = page.items.map(station => target_of(edit tx, station, morning))
  Targets { morning: morning.view(), items, next: page.next }
}
