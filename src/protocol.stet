// Parses a line into a request. README.md describes the protocol.
import ./names { Name }
import ./refusal { Refusal }
import ./staff { Role }
import ./state { Allowance }

// A request that changes the records.
pub type Command = | allow(customer: Name, allowance: Allowance)

// Reads a connection's first line, and returns its role and its token.
pub fn parse_login(line: [u8]) -> (Role, Text)? {
  ["LOGIN", role, token] = (try line.utf8()).words().list() else return none
  (try Role.from_name(role), token)
}

pub fn parse(line: [u8]) -> Command {
  text = line.utf8() else fail Refusal.unknown_command
  match text.words().list() {
    ["ALLOW", customer, copies] => :allow(parse_name(customer), parse_allowance(copies))
    [verb, ..] if is_verb(verb) => fail Refusal.bad_arguments
    else => fail Refusal.unknown_command
  }
}

fn is_verb(word: Str) -> Bool { word is "ALLOW" }

fn parse_name(word: Str) -> Name { Name.of(word) else fail Refusal.bad_arguments }

fn parse_allowance(word: Str) -> Allowance {
  copies = word.parse_digits(10) else fail Refusal.bad_arguments
  Allowance.of(copies) else fail Refusal.bad_arguments
}
