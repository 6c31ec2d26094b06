// Finds the account and the role that a request's token belongs to.
part of access

// The account that a request signed in to, and the token that it used. The admin's isn't stored.
pub type Bearer { account_id: Int, token_hash: [u8; 32]? }

// The first migration adds this account, which is a planner.
pub const admin_id = 1

data TokenOwner is Row { id: Int, role: Role }

// The admin's token is a setting. Every other is stored, as its hash.
pub fn sign_in(request: http.SignInRequest, admin_token: keys.Key) -> auth.SignIn<Bearer> {
  proof = auth.verify_key("ADMIN_TOKEN", request.bearer(), admin_token) catch e {
    return auth.key_unavailable(e)
  }

  if proof is not none {
    admin = Bearer { account_id: admin_id, token_hash: none }
    return auth.by_proof_lookup_with_id(proof, _ => :found(admin, Int(Role.planner)), account_of)
  }

  auth.by_hash_with_id(request.bearer(), find_by_token, account_of)
}

fn find_by_token(take hash: [u8; 32]) -> auth.LookupResult<Bearer> {
  owner = Accounts.whole().find_by_token<TokenOwner>("token_hash", hash) else return :unknown
  :found(Bearer { account_id: owner.id, token_hash: hash }, Int(owner.role))
}

fn account_of(bearer: Bearer) -> Text { "{bearer.account_id}" }
