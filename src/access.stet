// Who may sign in, and what each role may ask for.
import error
import json
import net
import settings
import server/auth_throttle
import server/config
import ./owner { Request }
import ./refusal { Refusal }

const min_token_size = 16

pub type Role = underwriter | handler | broker

pub table may_send(role: Role, request: Request) -> Bool {
  _            | :show(_)                                  => true
  _            | :show_event(_, _) or :list_events(_, _)   => true
  :underwriter | :load(_, _)                               => true
  :handler     | :post(_, _, _, _) or :reverse_entry(_, _) => true
  _            | _                                         => false
}

pub type Tokens { underwriters: config.Tokens, handlers: config.Tokens, brokers: config.Tokens }
  // No token signs in to two roles.
  claim not @underwriters.overlaps(@handlers)
  claim not @underwriters.overlaps(@brokers)
  claim not @handlers.overlaps(@brokers)

// Fails if a setting is malformed, or has a token that isn't safe to run with.
pub fn read_tokens() -> Tokens {
  underwriters = read_setting("UNDERWRITERS")
  handlers = read_setting("HANDLERS")
  brokers = if settings.has("BROKERS") { read_setting("BROKERS") } else { config.empty_tokens() }

  if underwriters.overlaps(handlers) { fail shared_token("UNDERWRITERS", "HANDLERS") }
  if underwriters.overlaps(brokers) { fail shared_token("UNDERWRITERS", "BROKERS") }
  if handlers.overlaps(brokers) { fail shared_token("HANDLERS", "BROKERS") }
  Tokens { underwriters, handlers, brokers }
}

fn shared_token(name: Literal, other: Literal) -> error.Error {
  config.invalid(name, "it shares a token with {other}, and each role needs its own")
}

fn read_setting(name: Literal) -> config.Tokens {
  tokens = config.tokens_from_env(name)

  // The library only warns of a short token, and keeps just its hash, so this reads the text again.
  setting = settings.secret(name) else panic("the library refuses a setting that's unset or empty")
  sizes = token_sizes(setting.expose()) else fail config.invalid(name, "it's malformed")
  if sizes.any(size => size < min_token_size) {
    fail config.invalid(name, "it has a token under {min_token_size} bytes, which can be guessed")
  }

  tokens
}

// The size in bytes of each token in a setting, or none if it's malformed. It has the two forms of
// `config.tokens_from_env`: a JSON object whose keys are the tokens, or `name:token` pairs.
fn token_sizes(setting: Str) -> List<Size>? {
  if setting.trim_start().starts_with("\{") {
    object = json.parse(setting) catch _ { return none }  // Its error could quote a token.
    return (try object.root().as_object()).map(member => member.name.size)
  }

  var sizes = List<Size>()
  for pair in setting.split(',') {
    (_, token) = pair.cut(':')
    sizes.push((try token).size)
  }

  sizes
}

// Fails unless `token` is one of that role's.
pub fn Tokens.verify(self, socket: net.Conn, role: Role, token: Str) {
  claim if succeeds {
    any auth_throttle.verify_token_text(_, checked, known) returned outcome {
      outcome is :valid(_) and checked == token and match role {
        :underwriter => identical(known, @underwriters)
        :handler => identical(known, @handlers)
        :broker => identical(known, @brokers)
      }
    }
  }

  accepted = match role {
    :underwriter => @underwriters
    :handler => @handlers
    :broker => @brokers
  }

  match auth_throttle.verify_token_text(socket, token, accepted) {
    :valid(_) => {}
    :invalid => fail Refusal.bad_login
    :try_later => fail Refusal.too_many_tries
  }
}
