// Who is calling, and what they may do.
import codec
import error
import server/auth
import server/config
import server/http
import server/saved_state { Tx }
import server/verbs
import ./state { database }
import ./tolerances { Name }

const lane_role = 0
pub const analyst_role = 1
pub const engineer_role = 2

// An engineer may do whatever an analyst may.
pub type Analyst = verbs.HasRole<Text, analyst_role>
pub type Engineer = verbs.HasRole<Text, engineer_role>

// A proof doesn't know that a change is made for the caller whom its route admitted. So a change
// begins by confirming who it's for, and can then be proved to keep `State.rules`.
pub fn confirm_analyst(tx: Tx) {
  if tx.role < analyst_role { fail error.forbidden() }
}

pub fn confirm_engineer(tx: Tx) {
  if tx.role < engineer_role { fail error.forbidden() }
}

pub fn confirm_lane(tx: Tx, store: Str, lane: Str) {
  if not is_lane(store, lane, tx.user_id, tx.role) { fail error.forbidden() }
}

// A lane of the store that's in the request's path.
pub check Lane { pub caller: http.SignedIn<Text>, pub readonly store: Text }

data InStore { store: Name }

pub Lane is verbs.Caller<Text> {
  checks = ["lane of this store"]

  fn admit(take by: http.SignedIn<Text>, given: InStore, edit _tx: verbs.NoDatabase) -> Lane {
    if not is_lane_of(given.store, by.id, by.role) { fail error.forbidden() }
    Lane { caller: by, store: given.store }
  }
}

// A Name has no slash, so one store's prefix isn't the start of another's.
fn lane_prefix(store: Str) -> Text { "lane:{store}/" }

// The lane's name within its store.
pub fn Lane.name(self) -> Str { @caller.id.trim_prefix(lane_prefix(@store)) }

fn is_lane_of(store: Str, caller_id: Str, role: Int) -> Bool {
  role == lane_role and caller_id.starts_with(lane_prefix(store))
}

// Whether the caller is this very lane, and not just one of its store's.
pub fn is_lane(store: Str, lane: Str, caller_id: Str, role: Int) -> Bool {
  is_lane_of(store, caller_id, role) and caller_id.trim_prefix(lane_prefix(store)) == lane
}

pub type StaffTokens { engineers: config.Tokens, analysts: config.Tokens }

pub fn staff_tokens_from_env() -> StaffTokens {
  StaffTokens {
    engineers: config.tokens_from_env("ENGINEER_TOKENS"),
    analysts: config.tokens_from_env("ANALYST_TOKENS"),
  }
}

pub fn sign_in(staff: StaffTokens, request: http.SignInRequest) -> auth.SignIn<Text> {
  if auth.verify_token(request.bearer(), staff.engineers) is some(proof) {
    return auth.by_proof(proof, engineer_role)
  }

  if auth.verify_token(request.bearer(), staff.analysts) is some(proof) {
    return auth.by_proof(proof, analyst_role)
  }

  auth.by_hash(request.bearer(), hash => {
    (store, lane) = database.state().lane_with_key(codec.hex(hash)) else return :unknown
    :found(lane_prefix(store) + lane, lane_role)
  })
}
