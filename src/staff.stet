// The stations and locksmiths that may use the server, each known by a token of its own.
import json
import net
import settings
import server/auth_throttle
import server/config
import ./names { Name }
import ./refusal { Refusal }

const min_token_size = 16

pub type Role = station | locksmith

pub data Caller { role: Role, name: Name }

pub type Staff { stations: config.Tokens, locksmiths: config.Tokens }

pub fn Staff.from_env() -> Staff {
  stations = read_tokens("STATION_TOKENS")
  locksmiths = read_tokens("LOCKSMITH_TOKENS")
  if stations.overlaps(locksmiths) {
    fail config.exit_error(2, "a station and a locksmith can't have the same token")
  }

  for name in stations.names() + locksmiths.names() {
    if Name.of(name) is none {
      fail config.exit_error(2, "a token's name must be 1 to 64 of a-z, 0-9, '-', '_' and '.'")
    }
  }

  Staff { stations, locksmiths }
}

// The library only warns of a short token, and keeps just its hash. So this reads the setting too.
fn read_tokens(setting: Literal) -> config.Tokens {
  tokens = config.tokens_from_env(setting)
  written = settings.secret(setting) else panic("the library has just read this setting")
  if token_sizes(written.expose()).any(size => size < min_token_size) {
    fail config.invalid(setting, "each token must be at least {min_token_size} bytes")
  }

  tokens
}

// `written` is a setting that the library has accepted. That's either `name:token` pairs, or a JSON
// object that maps each token to a name.
fn token_sizes(written: Str) -> List<Int> {
  if written.trim().starts_with(`{`) {
    names = json.try_decode<Map<Text, Text>>(written) else panic("the library has read this JSON")
    names.map((token, _) => token.size)
  } else {
    written.split(',').map(pair => pair.cut(':').1?.size else panic("each pair has a colon"))
  }
}

pub fn Staff.identify(self, socket: net.Conn, role: Role, token: Str) -> Caller {
  // A caller is whoever owns that token, among the tokens of the role that they get.
  claim if succeeds {
    result.role == role and any auth_throttle.verify_token_text(_, given, tokens) returned outcome {
      given == token
        and identical(tokens, if role is :locksmith { @locksmiths } else { @stations })
        and outcome is :valid(name)
        and name == result.name
    }
  }

  outcome = match role {
    :station => auth_throttle.verify_token_text(socket, token, @stations)
    :locksmith => auth_throttle.verify_token_text(socket, token, @locksmiths)
  }

  match outcome {
    :valid(name) => Caller { role, name: Name.of(name) else panic("from_env checked each name") }
    :invalid => fail Refusal.bad_token
    :try_later => fail Refusal.try_later
  }
}
