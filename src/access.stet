// Who may do what. A connection gets its role from the token that it last gave.
import net
import settings
import server/auth
import server/auth_throttle
import server/config
import ./protocol { Request }

pub type Role = stranger | analyst | uploader

pub type Tokens { uploaders: config.Tokens, analysts: config.Tokens }

pub fn tokens_from_env() -> Tokens {
  Tokens {
    uploaders: config.tokens_from_env("UPLOADERS"),
    analysts: if settings.has("ANALYSTS") {
      config.tokens_from_env("ANALYSTS")
    } else {
      config.empty_tokens()
    },
  }
}

// Both lists are checked in one attempt, so that only a token that's in neither counts as a guess.
pub fn Tokens.role_of(self, socket: net.Conn, token: Str) -> Role {
  source = auth_throttle.from_conn(socket).unless_long_token_text(token)
  if auth_throttle.attempt(source, () => @listed_role(token)) is :valid(role) { return role }
  :stranger
}

fn Tokens.listed_role(self, token: Str) -> Role? {
  if auth.verify_token_text(token, @analysts) is not none { return Role.analyst }
  if auth.verify_token_text(token, @uploaders) is not none { return Role.uploader }
  none
}

pub fn Role.allows(self, request: Request) -> Bool {
  match request {
    :auth(..) | :status(..) | :list(..) | :usage | :channels(..) | :read(..) =>
      self is not :stranger
    :create(..) | :piece(..) | :finish(..) | :delete(..) | :rename(..) => self is :uploader
  }
}
