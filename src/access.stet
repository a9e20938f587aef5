// Who may do what on a connection. Each token in TOKENS is named for its role.
import net
import server/auth_throttle
import server/config
import ./protocol { Request }

pub type Role = director | crew
pub type SignInError = bad_token | try_later

pub fn read_tokens() -> config.Tokens {
  tokens = config.tokens_from_env("TOKENS")
  if tokens.names().any(name => Role.from_name(name) is none) {
    fail config.invalid("TOKENS", "each token has to be named director or crew")
  }

  tokens
}

pub fn sign_in(socket: net.Conn, line: Str, tokens: config.Tokens) -> Role fails SignInError {
  // **Tokens.** A role is the name of the token that the line gave.
  claim if succeeds {
    any auth_throttle.verify_token_text(_, token, _) returned outcome {
      outcome is :valid(name) and name == result.name and line.word_list().get(1) == token
    }
  }

  ["AUTH", token] = line.words().list() else fail :bad_token
  match auth_throttle.verify_token_text(socket, token, tokens) {
    :valid(name) => Role.from_name(name) else panic("the names were checked at startup")
    :invalid => fail :bad_token
    :try_later => fail :try_later
  }
}

pub fn Role.may(self, request: Request) -> Bool {
  match request {
    :change(_) => self is :director
    :set_delay(_, _) | :query(_) => true
  }
}
