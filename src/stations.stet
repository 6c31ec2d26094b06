// The routes for stations.
import error
import json { Json }
import sql { Row }
import server/db { Tx }
import server/http { Created }
import server/row_ids { Id }
import server/verbs { Verbs }
import ./access { Planner, Stations }

pub fn add_routes(edit router: http.Router<Text>) { router.change("POST /stations", add_station) }

type Name = Text where 1 <= it.char_count() <= 100
type Docks = Int where 0 <= it <= 500

data Details is Json { name: Name, docks: Docks }
data Station is Json, Row { id: Id<Stations>, name: Text, docks: Docks }

fn add_station(planner: Planner, edit tx: Tx, new: Details) -> Created<Station> {
  Created(
    tx.execute_one<Station>("""
      insert into {access.stations_for(planner)} (name, docks) values ({new.name}, {new.docks})
      on conflict (name) do nothing returning *
      """)
      else fail error.conflict("another station has that name", code: "name_taken")
  )
}
