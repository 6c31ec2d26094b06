// A request signs in when its headers arrive, and may then wait for its body, its turn or a lock.
// So its token is looked up again when it does its work.
part of access

fn token_has_ended() -> error.Error { error.new(401, "sign in to do this") }

// For a replay, in the snapshot that it reads.
pub fn check_token(edit tx: Tx, by: SignedIn<Bearer>) {
  hash = by.id.token_hash else return
  _ = tx.one<Int>("select id from {Accounts.readable(by.owner())} where token_hash = {hash}")
    else fail token_has_ended()
}

// For a write, whose token then can't be ended until it has committed. If it was ended after the
// transaction began, `for share` conflicts with that, and the transaction is run again.
fn hold_token(edit tx: Tx, by: SignedIn<Bearer>) {
  hash = by.id.token_hash else return
  _ = tx.one<Int>("""
    select id from {Accounts.writable(by.owner())}
    where token_hash = {hash}
      and pg_advisory_xact_lock_shared(hashtextextended('token', {by.id.account_id})) is not null
    for share
    """)
    else fail token_has_ended()
}

// Waits for the writes that hold an account's token, and makes any more wait for this transaction.
// The row's own lock isn't enough, since Postgres lets new sharers go ahead of an update.
pub fn stop_writes_by(edit tx: Tx, account_id: Int) {
  _ = tx.one<Int>("select 1 from pg_advisory_xact_lock(hashtextextended('token', {account_id}))")
}

// False if the database can't say.
fn has_ended(caller: Bearer?) -> Bool {
  hash = caller?.token_hash else return false
  owner = find_by_token(hash) catch _ { return false }
  owner is :unknown
}

// The usual order of refusals, except that an ended token gets 401 in place of the answers that
// reach neither check above: any other refusal, a repeat's reply, and a read that had a body to
// wait for.
pub data EndedFirst {}

pub EndedFirst is http.Order<Bearer> {
  fn answer(
    self,
    edit arrived: http.Arrived<Bearer>,
    steps: http.OrderSteps<Bearer>,
  ) -> http.Response {
    arrived.require_path()
    route = arrived.require_route()
    (caller, has_body) = (arrived.caller(), arrived.request().has_body())
    reply = arrived.run(steps, route) catch refusal {
      fail if has_ended(caller) { token_has_ended() } else { refusal }
    }

    is_unchecked = if route.writes { reply.is_repeat } else { has_body }
    if is_unchecked and has_ended(caller) { fail token_has_ended() }
    reply
  }
}
