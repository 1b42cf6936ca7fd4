// Who may sign in, and as what.
import net
import server/auth_throttle
import server/config

pub type Role = quotes | executions | analyst | supervisor

pub type Access {
  quote_feeds: config.Tokens,
  execution_feeds: config.Tokens,
  analysts: config.Tokens,
  supervisors: config.Tokens,
}

pub fn Access.from_env() -> Access {
  Access {
    quote_feeds: config.tokens_from_env("QUOTE_FEEDS"),
    execution_feeds: config.tokens_from_env("EXECUTION_FEEDS"),
    analysts: people_from_env("ANALYSTS"),
    supervisors: people_from_env("SUPERVISORS"),
  }
}

// A person's name has to be one field of an alert's line.
fn people_from_env(variable: Literal) -> config.Tokens {
  tokens = config.tokens_from_env(variable)
  if tokens.names().any(name => name.chars.any(c => disrupts_field(c))) {
    // The name isn't shown, since a mistyped list can put a token in it.
    fail config.invalid(
      variable,
      "a name can't contain white space, a control character or a mark that changes the text's direction",
    )
  }

  tokens
}

// `is_space` leaves out the two spaces that have no width.
fn disrupts_field(c: Char) -> Bool {
  c.is_space() or c is '\u{200b}' | '\u{feff}' or c.is_unsafe_to_print()
}

fn Access.tokens(self, role: Role) -> read config.Tokens {
  match role {
    :quotes => @quote_feeds
    :executions => @execution_feeds
    :analyst => @analysts
    :supervisor => @supervisors
  }
}

pub fn Access.names(self, role: Role) -> List<Text> { @tokens(role).names() }

// A valid outcome holds the name of the token's owner.
pub fn Access.verify(
  self,
  socket: net.Conn,
  role: Role,
  token: Str,
) -> auth_throttle.Outcome<Text> {
  auth_throttle.verify_token_text(socket, token, @tokens(role))
}
