// Each station's target for a morning.
import json { Json }
import time { Date }
import server/db { Tx }
import server/http { SignedIn }
import ./access { Bearer }
import ./demand { Day }
import ./history { Morning, MorningView }
import ./options { Only, Paging }
import ./replay
import ./stations { Station }
import ./turns

pub fn add_routes(edit router: http.Router<Bearer>) {
  turns.add_replay(edit router, "GET /targets", list_targets)
  turns.add_replay(edit router, "GET /stations/:id/target", show_target)
}

data Target is Json {
  station_id: Int,
  name: Text,
  available: Int,
  broken: Int,
  target: Int,
  riders: Int,  // in the whole replay, so with none the target rests on nothing
  failures_if_left: Int,
  failures_at_target: Int,
  failures_by_level: List<Int>,
  days_left_out: List<Date>,
}

// The station's stock, its failures at each level that fits beside the broken bicycles, and the
// level with the fewest, with ties going to the least moving.
spec fn is_target_for(shown: Target, station: Station, past: [Day]) -> Bool {
  room = station.unblocked_docks()
  shown.station_id == station.id
    and shown.name == station.name
    and shown.available == station.available()
    and shown.broken == min(station.broken, station.docks)
    and replay.is_target(shown.target, past, room, station.available())
    and shown.failures_if_left == replay.failures_over(past, room, station.available())
    and shown.failures_at_target == replay.failures_over(past, room, shown.target)
    and shown.failures_by_level.size == room + 1
    and every level, failures in shown.failures_by_level {
      failures == replay.failures_over(past, room, level)
    }
}

// It's that for the visits that were read for this station, on the morning's comparable days, and
// it lists the days that were left out of those.
spec fn is_replayed_for(shown: Target, station: Station, morning: Morning) -> Bool {
  any history.visits(_, station_id, days) returned past {
    station_id == station.id
      and days == morning.comparable
      and is_target_for(shown, station, past.days)
      and shown.days_left_out == past.left_out
  }
}

fn target_of(edit tx: Tx, station: Station, morning: Morning) -> Target {
  claim if succeeds { is_replayed_for(result, station, morning) }

  (stock, past) = (station.stock(), history.visits(edit tx, station.id, morning.comparable))
  outlook = replay.outlook(stock, past.days)
  Target {
    station_id: station.id,
    name: station.name,
    available: stock.available,
    broken: stock.broken,
    target: outlook.target,
    riders: past.riders(),
    failures_if_left: outlook.failures[stock.available],
    failures_at_target: outlook.failures[outlook.target],
    failures_by_level: outlook.failures,
    days_left_out: past.left_out,
  }
}

data When is http.Query { date: Date? = none }

data OneTarget is Json { morning: MorningView, station: Target }

fn show_target(by: SignedIn<Bearer>, edit tx: Tx, id: Int, _: Only<When>, when: When) -> OneTarget {
  claim if succeeds {
    any stations.find(_, asked) returned station {
      any history.morning(_, date) returned morning {
        asked == id and date == when.date and is_replayed_for(result.station, station, morning)
      }
    }
  }

  access.check_token(edit tx, by)
  station = stations.find(edit tx, id)
  morning = history.morning(edit tx, when.date)
  OneTarget { morning: morning.view(), station: target_of(edit tx, station, morning) }
}

data Targets { morning: MorningView, items: List<Target>, next: Text? }
Targets is Json { writes_null = true }

fn list_targets(
  by: SignedIn<Bearer>,
  edit tx: Tx,
  _: Only<(When, Paging)>,
  when: When,
  paging: Paging,
) -> Targets {
  claim if succeeds {
    any Tx.page<Station>(_, _, _, _) returned page {
      any history.morning(_, date) returned morning {
        date == when.date
          and result.items.size == page.items.size
          and every i, shown in result.items { is_replayed_for(shown, page.items[i], morning) }
      }
    }
  }

  access.check_token(edit tx, by)
  morning = history.morning(edit tx, when.date)
  page = tx.page<Station>(stations.rows(), "id", paging.page())
  var items = List<Target>()
  for station in page.items {
    invariant every i, shown in items { is_replayed_for(shown, page.items[i], morning) }

    items.push(target_of(edit tx, station, morning))
  }

  Targets { morning: morning.view(), items, next: page.next }
}
