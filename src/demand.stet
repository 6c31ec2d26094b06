// What riders come to a station for.
import json { Json }
import sql { Row }

pub type Wanted = bicycle | dock
pub Wanted is Json
pub Wanted is Row

pub type People = Int where 0 <= it <= 10_000

// People who came at one moment for the same thing, whether or not they got it at the time.
pub data Visit { wanted: Wanted, people: People }

// One day's visits to a station, in order.
pub type Day = List<Visit>
