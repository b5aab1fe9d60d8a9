// Who may do what. Publishers change the zone, and secondaries copy it.
import net
import server/auth_throttle
import server/config
import ./rejection { Rejection }

pub type Role = publisher | secondary

pub type Credentials { publishers: config.Tokens, secondaries: config.Tokens }

// Only signing in makes one of these.
pub check Caller { role: Role, name: Text }

// Each of these is a permission, which the commands that need it take as a parameter.
pub check Publisher {}
pub check Secondary { pub name: Text }

pub fn read_credentials() -> Credentials {
  Credentials {
    publishers: config.tokens_from_env("PUBLISHERS"),
    secondaries: config.tokens_from_env("SECONDARIES"),
  }
}

pub fn Credentials.sign_in(self, socket: net.Conn, role: Role, token: Str) -> Caller {
  tokens = match role {
    :publisher => @publishers
    :secondary => @secondaries
  }

  match auth_throttle.verify_token_text(socket, token, tokens) {
    :valid(name) => Caller { role, name }
    :invalid => fail Rejection.denied
    :try_later => fail Rejection.busy
  }
}

// A publisher and a secondary may have the same name, but not the same key.
pub fn Caller.key(self) -> Text { "{@role.name} {@name}" }

pub fn Caller.as_publisher(self) -> Publisher {
  claim succeeds == (@role is :publisher)

  if @role is not :publisher { fail Rejection.denied }
  Publisher {}
}

pub fn Caller.as_secondary(self) -> Secondary {
  claim if @role is :secondary { succeeds and result.name == @name } else { fails }

  if @role is not :secondary { fail Rejection.denied }
  Secondary { name: @name }
}
