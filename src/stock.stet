// What stands in a station's docks.

pub type Docks = Int where 0 <= it <= 500

// Each dock is in exactly one of three states.
pub data Stock { available: Docks, broken: Docks, free: Docks }

// The most working bicycles that the station can hold beside its broken ones.
pub fn Stock.room(self) -> Size { @available + @free }

// Fits the bicycles that were last reported at a station into its docks. There can be too many
// while a departure hasn't been reported yet, and then the station is full.
pub fn fill(docks: Docks, working: Size, broken: Size) -> Stock {
  claim result.available + result.broken + result.free == docks
  claim if working + broken <= docks { result.available == working and result.broken == broken }
  claim if working + broken > docks { result.free == 0 and result.broken == min(broken, docks) }

  // A broken bicycle is never available, and its dock is never offered to anyone.
  claim result.available <= working
  claim if result.available + result.free > 0 { result.available + result.free + broken == docks }

  blocked = min(broken, docks)
  available = min(working, docks - blocked)
  Stock { available, broken: blocked, free: docks - blocked - available }
}
