// Parses a line into a request. README.md describes the protocol.
import ./names { Name }
import ./permissions { PermissionId }
import ./refusal { Refusal }
import ./staff { Role }
import ./state { Allowance, Limit }

// A request that changes the records.
pub type Command =
  | allow(customer: Name, allowance: Allowance)
  | register(key: Name, customer: Name, limit: Limit)
  | unregister(key: Name)
  | request(customer: Name, key: Name)
  | cancel(PermissionId)
  | start(PermissionId)
  | confirm(PermissionId)
  | abort(PermissionId)
  | destroy(PermissionId)
  | dismiss(PermissionId)
  | correct(id: PermissionId, key: Name)

// A request that only reads.
pub type Query =
  | ping
  | balance(customer: Name)
  | customers(after: Name?)
  | show(PermissionId)
  | history(customer: Name, after: PermissionId?)
  | review(after: PermissionId?)
  | key(Name)
  | keys(customer: Name, after: Name?)
  | copies(key: Name, after: PermissionId?)

pub type Request = command(Command) | query(Query)

// Reads a connection's first line, and returns its role and its token.
pub fn parse_login(line: [u8]) -> (Role, Text)? {
  ["LOGIN", role, token] = (try line.utf8()).words().list() else return none
  (try Role.from_name(role), token)
}

// An unknown verb closes the connection, which interrupts its cuts, and bad arguments don't. So
// each verb has just one arm here, which takes its arguments in order.
pub fn parse(line: [u8]) -> Request {
  text = line.utf8() else fail Refusal.unknown_command
  var words = Words { rest: text.words() }
  verb = words.rest.next() else fail Refusal.unknown_command
  request: Request = match verb {
    "ALLOW" => :command(:allow(words.name(), required(Allowance.of(words.number()))))
    "REGISTER" => {
      :command(:register(words.name(), words.name(), required(Limit.of(words.number()))))
    }
    "UNREGISTER" => :command(:unregister(words.name()))
    "REQUEST" => :command(:request(words.name(), words.name()))
    "CANCEL" => :command(:cancel(words.id()))
    "START" => :command(:start(words.id()))
    "CONFIRM" => :command(:confirm(words.id()))
    "ABORT" => :command(:abort(words.id()))
    "DESTROY" => :command(:destroy(words.id()))
    "DISMISS" => :command(:dismiss(words.id()))
    "CORRECT" => :command(:correct(words.id(), words.name()))
    "PING" => :query(:ping)
    "BALANCE" => :query(:balance(words.name()))
    "CUSTOMERS" => :query(:customers(words.optional_name()))
    "SHOW" => :query(:show(words.id()))
    "HISTORY" => :query(:history(words.name(), words.optional_id()))
    "REVIEW" => :query(:review(words.optional_id()))
    "KEY" => :query(:key(words.name()))
    "KEYS" => :query(:keys(words.name(), words.optional_name()))
    "COPIES" => :query(:copies(words.name(), words.optional_id()))
    else => fail Refusal.unknown_command
  }

  if words.rest.next() is not none { fail Refusal.bad_arguments }
  request
}

// The words of a line that haven't been read yet. Each method takes the next.
type Words { rest: WordParts }

fn Words.name(edit self) -> Name { required(@optional_name()) }

fn Words.optional_name(edit self) -> Name? {
  word = try @rest.next()
  required(Name.of(word))
}

fn Words.id(edit self) -> PermissionId { required(@optional_id()) }

fn Words.optional_id(edit self) -> PermissionId? {
  word = try @rest.next()
  is_id = word.size == 32 and word.bytes.all(c => c is '0'..='9' | 'a'..='f')
  if is_id { word } else { fail Refusal.bad_arguments }
}

fn Words.number(edit self) -> Int { required(@rest.next()?.parse_digits(10)) }

fn required<T>(take argument: T?) -> T { argument else fail Refusal.bad_arguments }
