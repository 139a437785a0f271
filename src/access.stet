// Who may do what. A connection gets its role from the token that it last gave.
import net
import settings
import server/auth_throttle
import server/config
import ./protocol { Request }

pub type Role = stranger | analyst | uploader

pub type Tokens { uploaders: config.Tokens, analysts: config.Tokens }

pub fn tokens_from_env() -> Tokens {
  Tokens {
    uploaders: config.tokens_from_env("UPLOADERS"),
    analysts: if settings.has("ANALYSTS") {
      config.tokens_from_env("ANALYSTS")
    } else {
      config.empty_tokens()
    },
  }
}

pub fn Tokens.role_of(self, socket: net.Conn, token: Str) -> Role {
  if auth_throttle.verify_token_text(socket, token, @analysts) is :valid(_) { return :analyst }
  if auth_throttle.verify_token_text(socket, token, @uploaders) is :valid(_) { return :uploader }
  :stranger
}

pub fn Role.allows(self, request: Request) -> Bool {
  match request {
    :auth(..) | :status(..) | :list(..) | :channels(..) | :read(..) => self is not :stranger
    :create(..) | :piece(..) | :finish(..) => self is :uploader
  }
}
