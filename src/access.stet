// Who may sign in, and what each role may ask for.
import net
import settings
import server/auth_throttle
import server/config
import ./owner { Request }
import ./refusal { Refusal }

pub type Role = underwriter | handler | broker

pub table may_send(role: Role, request: Request) -> Bool {
  _            | :show(_)                                => true
  :underwriter | :load(_, _)                             => true
  :handler     | :post(_, _, _) or :reverse_latest(_, _) => true
  _            | _                                       => false
}

pub type Tokens { underwriters: config.Tokens, handlers: config.Tokens, brokers: config.Tokens }

pub fn read_tokens() -> Tokens {
  Tokens {
    underwriters: config.tokens_from_env("UNDERWRITERS"),
    handlers: config.tokens_from_env("HANDLERS"),
    brokers: if settings.has("BROKERS") {
      config.tokens_from_env("BROKERS")
    } else {
      config.empty_tokens()
    },
  }
}

// Fails unless `token` is one of that role's.
pub fn Tokens.verify(self, socket: net.Conn, role: Role, token: Str) {
  claim if succeeds {
    any auth_throttle.verify_token_text(_, checked, known) returned outcome {
      outcome is :valid(_) and checked == token and match role {
        :underwriter => identical(known, @underwriters)
        :handler => identical(known, @handlers)
        :broker => identical(known, @brokers)
      }
    }
  }

  accepted = match role {
    :underwriter => @underwriters
    :handler => @handlers
    :broker => @brokers
  }

  match auth_throttle.verify_token_text(socket, token, accepted) {
    :valid(_) => {}
    :invalid => fail Refusal.bad_login
    :try_later => fail Refusal.too_many_tries
  }
}
