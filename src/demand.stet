// What riders come to a station for.
import json { Json }
import sql { Row }

pub type Wanted = bicycle | dock
pub Wanted is Json
pub Wanted is Row

pub type People = Int where 0 <= it <= 10_000

// People who came at one moment for the same thing, whether or not they got it at the time.
pub data Visit { wanted: Wanted, people: People }

// More ride reports and counts than this at one station in a day are taken for a fault.
pub const max_entries = 10_000

// One day's visits to a station, in order, with one for each ride report or count.
pub type Day = List<Visit> where it.size <= max_entries
