// Who is calling, and what they may do.
import server/auth
import server/config
import server/http
import server/verbs

pub const analyst_role = 1
pub const engineer_role = 2

// An engineer may do whatever an analyst may.
pub type Analyst = verbs.HasRole<Text, analyst_role>
pub type Engineer = verbs.HasRole<Text, engineer_role>

pub type StaffTokens { engineers: config.Tokens, analysts: config.Tokens }

pub fn staff_tokens_from_env() -> StaffTokens {
  StaffTokens {
    engineers: config.tokens_from_env("ENGINEER_TOKENS"),
    analysts: config.tokens_from_env("ANALYST_TOKENS"),
  }
}

pub fn sign_in(staff: StaffTokens, request: http.SignInRequest) -> auth.SignIn<Text> {
  if auth.verify_token(request.bearer(), staff.engineers) is some(proof) {
    return auth.by_proof(proof, engineer_role)
  }

  auth.by_proof(auth.verify_token(request.bearer(), staff.analysts), analyst_role)
}
