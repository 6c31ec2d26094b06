// What riders come to a station for.
import json { Json }
import sql { Row }

pub type Wanted = bicycle | dock
pub Wanted is Json
pub Wanted is Row

pub type People = Int where 0 <= it <= 10_000
