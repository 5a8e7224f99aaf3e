// Who is calling. Staff send a token that's listed in a setting, and a feeder sends the key
// that it was given when it was installed.
import codec
import server/auth
import server/config
import server/http
import server/verbs
import ./state { database }

pub const feeder_role = 0
pub const keeper_role = 1
pub const nutritionist_role = 2

// A handler that takes one of these refuses anyone with a lower role.
pub type Keeper = verbs.HasRole<Text, keeper_role>
pub type Nutritionist = verbs.HasRole<Text, nutritionist_role>

pub type StaffTokens { keepers: config.Tokens, nutritionists: config.Tokens }

pub fn read_staff_tokens() -> StaffTokens {
  StaffTokens {
    keepers: config.tokens_from_env("KEEPER_TOKENS"),
    nutritionists: config.tokens_from_env("NUTRITIONIST_TOKENS"),
  }
}

pub fn sign_in(request: http.SignInRequest, staff: StaffTokens) -> auth.SignIn<Text> {
  if auth.verify_token(request.bearer(), staff.keepers) is some(proof) {
    return auth.by_proof(proof, keeper_role)
  }

  if auth.verify_token(request.bearer(), staff.nutritionists) is some(proof) {
    return auth.by_proof(proof, nutritionist_role)
  }

  feeder = auth.by_hash(request.bearer(), hash => {
    (id, _) = database.state().feeders.find(it => it.key_hash, codec.hex(hash)) else return :unknown
    :found(id, feeder_role)
  })

  auth.restrict_to_routes_of_kind("feeder", feeder)
}
