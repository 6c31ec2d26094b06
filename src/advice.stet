// Shows planners where more docks would help most.
import json { Json }
import time { Date }
import server/db { Tx }
import server/http { Staff }
import ./access { Bearer }
import ./days { Kind }
import ./demand { Day }
import ./history { PastDay }
import ./options { Only }
import ./replay
import ./stations { Station }
import ./turns

pub fn add_routes(edit router: http.Router<Bearer>) {
  turns.add_replay(edit router, "GET /dock-advice", rank_stations)
}

type ExtraDocks = Int where 1 <= it <= 500
data Question is http.Query { extra_docks: ExtraDocks = 5 }

data Prospect {
  station_id: Int,
  name: Text,
  docks: Int,
  broken: Int,  // A repair may be all that the station needs.
  failures_now: Int,
  failures_saved: Int,
  days_left_out: List<Date>,
}

// Docks are there on every kind of day, and each kind starts from its own best level.
fn prospect(edit tx: Tx, station: Station, extra: ExtraDocks, recent: [PastDay]) -> Prospect {
  // The advice never says that docks would do harm, or save more riders than are turned away.
  claim if succeeds {
    result.station_id == station.id and 0 <= result.failures_saved <= result.failures_now
  }

  // It compares the station as it is with the station as it would be, broken bicycles and all.
  claim every replay.gain(days: days) returned gain {
    replay.is_fewest(gain.failures_now, days, station.unblocked_docks())
      and replay.is_fewest(gain.failures_with_more, days, station.unblocked_docks_with(extra))
  }

  // It lists the days that were left out of this station's replay.
  claim if succeeds {
    any history.visits(_, station_id, days) returned past {
      station_id == station.id and days == recent and result.days_left_out == past.left_out
    }
  }

  (stock, past) = (station.stock(), history.visits(edit tx, station.id, recent))

  // Broken bicycles that have no dock now would get the new ones first.
  new_room = max(extra - (station.broken - stock.broken), 0)
  gains = Kind.all.map(kind => {
    var comparable = List<Day>()
    for i, day in recent {
      if day.kind == kind { comparable.push(past.days[i]) }
    }

    replay.gain(stock, new_room, comparable)
  })

  Prospect {
    station_id: station.id,
    name: station.name,
    docks: station.docks,
    broken: stock.broken,
    failures_now: gains.sum(gain => gain.failures_now),
    failures_saved: gains.sum(gain => gain.failures_now - gain.failures_with_more),
    days_left_out: past.left_out,
  }
}

data Advice is Json { extra_docks: Int, days_replayed: List<Date>, stations: List<Prospect> }

fn ranked(prospects: [Prospect]) -> List<Prospect> {
  claim is_permutation(result, prospects)
  claim every i in 1..result.size {
    (above, below) = (result[i - 1], result[i])
    above.failures_saved > below.failures_saved
      or (above.failures_saved == below.failures_saved and above.station_id <= below.station_id)
  }

  prospects.sorted_by(each => (-each.failures_saved, each.station_id))
}

fn rank_stations(
  planner: Staff<Bearer>,
  edit tx: Tx,
  _: Only<Question>,
  question: Question,
) -> Advice {
  access.check_token(edit tx, http.caller_of_staff(planner))
  recent = history.recent_days(edit tx)
  prospects = tx.all<Station>("select * from {stations.rows()} every_station")
    .map(station => prospect(edit tx, station, question.extra_docks, recent))

  Advice {
    extra_docks: question.extra_docks,
    days_replayed: recent.map(day => day.date),
    stations: ranked(prospects),
  }
}
