// Who may change the rules.
import net
import settings
import server/auth_throttle
import server/config
import ./refusal { Refusal }

// Shows that a client has sent an engineer's token.
pub check Engineer { pub name: Text }

// Without the setting, nobody can sign in.
pub fn read_tokens() -> config.Tokens {
  if settings.has("ENGINEERS") {
    config.tokens_from_env("ENGINEERS")
  } else {
    config.empty_tokens()
  }
}

pub fn sign_in(socket: net.Conn, token: Str, tokens: config.Tokens) -> Engineer fails Refusal {
  claim if succeeds {
    any auth_throttle.verify_token_text(_, sent, _) returned :valid(_) { sent == token }
  }

  match auth_throttle.verify_token_text(socket, token, tokens) {
    :valid(name) => Engineer { name }
    :invalid => fail Refusal(:token, "that isn't an engineer's token")
    :try_later => fail Refusal(:token, "try again later")
  }
}
