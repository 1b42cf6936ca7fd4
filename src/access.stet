// Who may sign in, and as what.
import net
import server/auth_throttle
import server/config

pub type Role = quotes | executions | analyst | supervisor

pub type Access {
  quote_feeds: config.Tokens,
  execution_feeds: config.Tokens,
  analysts: config.Tokens,
  supervisors: config.Tokens,
}

pub fn Access.from_env() -> Access {
  Access {
    quote_feeds: config.tokens_from_env("QUOTE_FEEDS"),
    execution_feeds: config.tokens_from_env("EXECUTION_FEEDS"),
    analysts: config.tokens_from_env("ANALYSTS"),
    supervisors: config.tokens_from_env("SUPERVISORS"),
  }
}

fn Access.tokens(self, role: Role) -> read config.Tokens {
  match role {
    :quotes => @quote_feeds
    :executions => @execution_feeds
    :analyst => @analysts
    :supervisor => @supervisors
  }
}

pub fn Access.names(self, role: Role) -> List<Text> { @tokens(role).names() }

// A valid outcome holds the name of the token's owner.
pub fn Access.verify(
  self,
  socket: net.Conn,
  role: Role,
  token: Str,
) -> auth_throttle.Outcome<Text> {
  auth_throttle.verify_token_text(socket, token, @tokens(role))
}
