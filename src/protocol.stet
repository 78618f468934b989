// Parses a line into a request. README.md describes the protocol.
import ./names { Name }
import ./permissions { PermissionId }
import ./refusal { Refusal }
import ./staff { Role }
import ./state { Allowance, Limit }

// A request that changes the records.
pub type Command =
  | allow(customer: Name, allowance: Allowance)
  | register(key: Name, customer: Name, limit: Limit)
  | unregister(key: Name)
  | request(customer: Name, key: Name)
  | cancel(PermissionId)
  | start(PermissionId)
  | confirm(PermissionId)
  | abort(PermissionId)
  | destroy(PermissionId)
  | dismiss(PermissionId)
  | correct(id: PermissionId, key: Name)

// A request that only reads.
pub type Query =
  | ping
  | balance(customer: Name)
  | customers(after: Name?)
  | show(PermissionId)
  | history(customer: Name, after: PermissionId?)
  | review(after: PermissionId?)
  | key(Name)
  | keys(customer: Name, after: Name?)
  | copies(key: Name, after: PermissionId?)

pub type Request = command(Command) | query(Query)

// Reads a connection's first line, and returns its role and its token.
pub fn parse_login(line: [u8]) -> (Role, Text)? {
  ["LOGIN", role, token] = (try line.utf8()).words().list() else return none
  (try Role.from_name(role), token)
}

pub fn parse(line: [u8]) -> Request {
  text = line.utf8() else fail Refusal.unknown_command
  match text.words().list() {
    ["ALLOW", customer, copies] => :command(:allow(parse_name(customer), parse_allowance(copies)))
    ["REGISTER", key, customer, copies] => {
      :command(:register(parse_name(key), parse_name(customer), parse_limit(copies)))
    }
    ["UNREGISTER", key] => :command(:unregister(parse_name(key)))
    ["REQUEST", customer, key] => :command(:request(parse_name(customer), parse_name(key)))
    ["CANCEL", id] => :command(:cancel(parse_id(id)))
    ["START", id] => :command(:start(parse_id(id)))
    ["CONFIRM", id] => :command(:confirm(parse_id(id)))
    ["ABORT", id] => :command(:abort(parse_id(id)))
    ["DESTROY", id] => :command(:destroy(parse_id(id)))
    ["DISMISS", id] => :command(:dismiss(parse_id(id)))
    ["CORRECT", id, key] => :command(:correct(parse_id(id), parse_name(key)))
    ["PING"] => :query(:ping)
    ["BALANCE", customer] => :query(:balance(parse_name(customer)))
    ["CUSTOMERS"] => :query(:customers(none))
    ["CUSTOMERS", after] => :query(:customers(parse_name(after)))
    ["SHOW", id] => :query(:show(parse_id(id)))
    ["HISTORY", customer] => :query(:history(parse_name(customer), none))
    ["HISTORY", customer, after] => :query(:history(parse_name(customer), parse_id(after)))
    ["REVIEW"] => :query(:review(none))
    ["REVIEW", after] => :query(:review(parse_id(after)))
    ["KEY", key] => :query(:key(parse_name(key)))
    ["KEYS", customer] => :query(:keys(parse_name(customer), none))
    ["KEYS", customer, after] => :query(:keys(parse_name(customer), parse_name(after)))
    ["COPIES", key] => :query(:copies(parse_name(key), none))
    ["COPIES", key, after] => :query(:copies(parse_name(key), parse_id(after)))
    [verb, ..] if is_verb(verb) => fail Refusal.bad_arguments
    else => fail Refusal.unknown_command
  }
}

fn is_verb(word: Str) -> Bool {
  word is "ALLOW" | "REQUEST" | "CANCEL" | "START" | "CONFIRM" | "ABORT" | "DESTROY" | "DISMISS"
    or word is "PING" | "BALANCE" | "CUSTOMERS" | "SHOW" | "HISTORY" | "REVIEW"
    or word is "REGISTER" | "UNREGISTER" | "KEY" | "KEYS" | "COPIES" | "CORRECT"
}

fn parse_name(word: Str) -> Name { Name.of(word) else fail Refusal.bad_arguments }

fn parse_allowance(word: Str) -> Allowance {
  copies = word.parse_digits(10) else fail Refusal.bad_arguments
  Allowance.of(copies) else fail Refusal.bad_arguments
}

fn parse_limit(word: Str) -> Limit {
  copies = word.parse_digits(10) else fail Refusal.bad_arguments
  Limit.of(copies) else fail Refusal.bad_arguments
}

fn parse_id(word: Str) -> PermissionId {
  is_id = word.size == 32 and word.bytes.all(c => c is '0'..='9' | 'a'..='f')
  if is_id { word } else { fail Refusal.bad_arguments }
}
