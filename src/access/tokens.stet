// Keeps a token from outlasting its end. A request signs in when its headers arrive, and may then
// wait for its body, its turn or a lock. So its token is looked up again when it does its work:
//
// - A write holds its token until it commits, and `set_token` waits for those that do. No write can
//   skip that, since each table that it can change asks for a caller who came through `hold_token`.
// - A replay calls `check_token` in the snapshot that it reads, as src/main.stet claims.
// - `EndedFirst` covers the answers that reach neither of those.
part of access

fn token_has_ended() -> error.Error { error.new(401, "sign in to do this") }

// ## Writes

// Each account has an advisory lock, which its writes share and `set_token` takes alone. The row's
// own lock isn't enough, since Postgres lets new sharers go ahead of an update, so a busy token
// could never be ended. The lock's key is a hash of this name. Each statement does the hashing,
// because the library refuses `hashtextextended` in a constant that goes beside a table's rows.
const lock_name: Sql = "'token', account.id"

// The token then can't be ended until this transaction has committed. Postgres takes the advisory
// lock first, as it selects the row, and then the row's. If the token was ended after the
// transaction began, `for share` conflicts with that, and the transaction is run again.
fn hold_token(edit tx: Tx, by: SignedIn<Bearer>) {
  hash = by.id.token_hash else return
  _ = tx.one<Text>("""
    select pg_advisory_xact_lock_shared(hashtextextended({lock_name}))::text
    from {Accounts.writable(by.owner())} where token_hash = {hash}
    for share
    """)
    else fail token_has_ended()
}

// Ends an account's token, and gives it the one with this hash, if any. It first waits for the
// writes that hold the old one, and makes any more wait. It's 404 if there's no such account.
pub fn set_token(edit tx: Tx, planner: Planner, account_id: Int, hash: [u8; 32]?) {
  _ = tx.one<Int>("""
    select 1 from (select {account_id}::bigint as id) account,
      pg_advisory_xact_lock(hashtextextended({lock_name}))
    """)
  tx.must_change("update {accounts_for(planner)} set token_hash = {hash} where id = {account_id}")
}

// ## Replays

pub fn check_token(edit tx: Tx, by: SignedIn<Bearer>) {
  hash = by.id.token_hash else return
  _ = tx.one<Int>("select id from {Accounts.readable(by.owner())} where token_hash = {hash}")
    else fail token_has_ended()
}

// ## Other answers

// False if the database can't say.
fn has_ended(caller: Bearer?) -> Bool {
  hash = caller?.token_hash else return false
  owner = find_by_token(hash) catch _ { return false }
  owner is :unknown
}

// The usual order of refusals, except that an ended token gets 401 in place of the answers that
// reach neither check above: any other refusal, a repeat's reply, and a read that had a body to
// wait for.
pub data EndedFirst {}

pub EndedFirst is http.Order<Bearer> {
  fn answer(
    self,
    edit arrived: http.Arrived<Bearer>,
    steps: http.OrderSteps<Bearer>,
  ) -> http.Response {
    arrived.require_path()
    route = arrived.require_route()
    (caller, has_body) = (arrived.caller(), arrived.request().has_body())
    reply = arrived.run(steps, route) catch refusal {
      fail if has_ended(caller) { token_has_ended() } else { refusal }
    }

    is_unchecked = if route.writes { reply.is_repeat } else { has_body }
    if is_unchecked and has_ended(caller) { fail token_has_ended() }
    reply
  }
}
