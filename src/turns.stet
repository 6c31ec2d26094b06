// A replay reads weeks of rides for each of many stations, and holds a database connection for all
// that time. So replays take turns, and leave the other connections for reports.
import error
import server/db { Tx }
import server/http
import server/slots
import server/verbs { Verbs }
import ./access { Bearer }

const replay_limits = http.Options { time_limit: 2m, cpu: 2s }
const longest_wait = 1m

// Transactions share 14 connections.
const replays_at_once = 6
const replays_per_account = 2

// Adds a route as `query` would, but it takes no connection until its turn comes.
pub inline fn add_replay<W: verbs.Caller<Bearer>, A: Copy + record of http.Input, R: http.Reply>(
  edit router: http.Router<Bearer>,
  route: verbs.Route<http.Reads, Bearer, W, A, R>,
  handler: fn(W, edit Tx, ..A) -> R fails error.Error,
) {
  from handler

  add_read(edit router, route, (caller, ..inputs) => {
    db.snapshot(tx => handler(caller, edit tx, ..inputs))
  })
}

// The same for a handler that takes its own snapshot, since it has long work to do afterward.
pub inline fn add_read<W: verbs.Caller<Bearer>, A: Copy + record of http.Input, R: http.Reply>(
  edit router: http.Router<Bearer>,
  route: verbs.Route<http.Reads, Bearer, W, A, R>,
  handler: fn(W, ..A) -> R fails error.Error,
) {
  from handler

  router.with(replay_limits, group => {
    group.read(route, (caller, ..inputs) => in_turn(() => handler(caller, ..inputs)))
  })
}

fn in_turn<R>(replay: fn() -> R fails error.Error) -> R {
  slots.run_when_free(
    "replays",
    () => replays_at_once,
    longest_wait,
    max_per_tenant: replays_per_account,
    replay,
  ) else fail error.unavailable("too many replays are waiting", code: "busy")
}
