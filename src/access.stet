// Who is calling. Staff send a token that's listed in a setting.
import server/auth
import server/config
import server/http
import server/verbs

pub const keeper_role = 1
pub const nutritionist_role = 2

// A handler that takes one of these refuses anyone with a lower role.
pub type Keeper = verbs.HasRole<Text, keeper_role>
pub type Nutritionist = verbs.HasRole<Text, nutritionist_role>

pub type StaffTokens { keepers: config.Tokens, nutritionists: config.Tokens }

pub fn read_staff_tokens() -> StaffTokens {
  StaffTokens {
    keepers: config.tokens_from_env("KEEPER_TOKENS"),
    nutritionists: config.tokens_from_env("NUTRITIONIST_TOKENS"),
  }
}

pub fn sign_in(request: http.SignInRequest, staff: StaffTokens) -> auth.SignIn<Text> {
  if auth.verify_token(request.bearer(), staff.keepers) is some(proof) {
    return auth.by_proof(proof, keeper_role)
  }

  auth.by_proof(auth.verify_token(request.bearer(), staff.nutritionists), nutritionist_role)
}
