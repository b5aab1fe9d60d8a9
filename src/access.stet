// Who may do what. Publishers change the zone, and secondaries copy it.
import json
import net
import settings
import server/auth_throttle
import server/config
import ./rejection { Rejection }

const min_token_size = 16

pub type Role = publisher | secondary

pub type Credentials { publishers: config.Tokens, secondaries: config.Tokens }

// Only signing in makes one of these.
pub check Caller { pub role: Role, name: Text }

// Each of these is a permission, which the commands that need it take as a parameter.
pub check Publisher {}
pub check Secondary { pub name: Text }

// Fails if a token is unsafe or useless. The failure never shows the token.
pub fn read_credentials() -> Credentials {
  publishers = read_tokens("PUBLISHERS")
  secondaries = read_tokens("SECONDARIES")
  if publishers.overlaps(secondaries) {
    fail config.invalid("PUBLISHERS", "a token is also in SECONDARIES, whose holder could publish")
  }

  Credentials { publishers, secondaries }
}

fn read_tokens(variable: Literal) -> config.Tokens {
  tokens = config.tokens_from_env(variable)

  // That only keeps their hashes, so the variable is read again for their text.
  list = settings.secret(variable) else panic("the tokens were read from it")
  for token in tokens_in(list.expose()) {
    if token.size < min_token_size {
      fail config.invalid(variable, "a token is under {min_token_size} bytes, so it can be guessed")
    }

    if token.has(' ') {
      fail config.invalid(variable, "a token has a space, so it can't sign in")
    }
  }

  tokens
}

// `config` takes either `name:token` pairs, or a JSON object that maps each token to a name.
fn tokens_in(list: Str) -> List<Text> {
  if json.try_decode<Map<Text, Text>>(list) is some(names) { return names.keys() }
  list.split(',').map(pair => copy (pair.cut(':').1 else ""))
}

pub fn Credentials.sign_in(self, socket: net.Conn, role: Role, token: Str) -> Caller {
  tokens = match role {
    :publisher => @publishers
    :secondary => @secondaries
  }

  match auth_throttle.verify_token_text(socket, token, tokens) {
    :valid(name) => Caller { role, name }
    :invalid => fail Rejection.denied
    :try_later => fail Rejection.busy
  }
}

// A publisher and a secondary may have the same name, but not the same key.
pub fn Caller.key(self) -> Text { "{@role.name} {@name}" }

pub fn Caller.as_publisher(self) -> Publisher {
  claim succeeds == (@role is :publisher)

  if @role is not :publisher { fail Rejection.denied }
  Publisher {}
}

pub fn Caller.as_secondary(self) -> Secondary {
  claim if @role is :secondary { succeeds and result.name == @name } else { fails }

  if @role is not :secondary { fail Rejection.denied }
  Secondary { name: @name }
}
