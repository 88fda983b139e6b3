// Who may do what. Everyone who has a token may see the whole plan, and edit herds and stays. Only
// the manager edits paddocks and their limits.
import settings
import server/auth
import server/config
import server/http

pub const grazier_role = 0
pub const manager_role = 1

// A handler that takes a Manager refuses graziers with 403.
pub type Manager = http.Staff<Text>
pub type Worker = http.SignedIn<Text>  // a grazier or the manager

pub fn is_manager(role: Int) -> Bool { role >= manager_role }

pub type Tokens { managers: config.Tokens, graziers: config.Tokens }

pub fn Tokens.from_settings() -> Tokens {
  managers = config.tokens_from_env("MANAGER_TOKENS")
  graziers = if settings.has("GRAZIER_TOKENS") {
    config.tokens_from_env("GRAZIER_TOKENS")
  } else {
    config.empty_tokens()
  }

  if graziers.overlaps(managers) or graziers.names().any(name => managers.has(name)) {
    fail settings.invalid("GRAZIER_TOKENS", "shares a name or a token with MANAGER_TOKENS")
  }

  Tokens { managers, graziers }
}

pub fn Tokens.sign_in(self, request: http.SignInRequest) -> auth.SignIn<Text> {
  if auth.verify_token(request.bearer(), @managers) is some(proof) {
    return auth.by_proof(proof, manager_role)
  }

  auth.by_proof(auth.verify_token(request.bearer(), @graziers), grazier_role)
}
