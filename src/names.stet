// What a planner calls a station, a van or an account.

pub type Name = Text where 1 <= it.char_count() <= 100
