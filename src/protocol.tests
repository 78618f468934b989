test "an allowance is a whole number from 0 to a billion" {
  expect parse("ALLOW ada 0") == :command(:allow("ada", 0))
  expect parse("ALLOW ada 1000000000") == :command(:allow("ada", 1_000_000_000))

  copies = each("-1", "+1", "1.5", "two", "1000000001", "99999999999999999999", "", "1 2")
  expect parse("ALLOW ada {copies}") fails :bad_arguments
}

test "a name is a short word with no capitals" {
  expect parse("ALLOW {"a".repeat(64)} 1") is :command(:allow(_, 1))
  expect parse("ALLOW {"a".repeat(65)} 1") fails :bad_arguments
  expect parse("ALLOW {each("Ada", "a=b", "a@b", "é")} 1") fails :bad_arguments
}

test "anything else isn't a command" {
  expect parse(each("", " ", "allow ada 1", "HELLO")) fails :unknown_command
  expect parse([0xff]) fails :unknown_command
}

test "an id is 32 hex digits" {
  expect parse("CANCEL {"0f".repeat(16)}") == :command(:cancel("0f".repeat(16)))
  expect parse("CANCEL {each("0".repeat(31), "0".repeat(33), "g".repeat(32))}") fails :bad_arguments
}

test "DISMISS takes just an id" {
  id = "0f".repeat(16)
  expect parse("DISMISS {id}") == :command(:dismiss(id))
  expect parse(each("DISMISS", "DISMISS 0f", "DISMISS {id} {id}")) fails :bad_arguments
}

test "CORRECT takes an id and a key" {
  id = "0f".repeat(16)
  expect parse("CORRECT {id} door") == :command(:correct(id, "door"))
  expect parse(each("CORRECT", "CORRECT door", "CORRECT 0f door")) fails :bad_arguments
  expect parse("CORRECT {id} {each("", "Door", "door shed")}") fails :bad_arguments
}

test "a key's limit is a whole number from 0 to a billion" {
  expect parse("REGISTER door ada 0") == :command(:register("door", "ada", 0))
  expect parse("REGISTER door ada 1000000000") == :command(:register("door", "ada", 1_000_000_000))

  copies = each("-1", "+1", "1.5", "two", "1000000001", "99999999999999999999", "", "1 2")
  expect parse("REGISTER door ada {copies}") fails :bad_arguments
}

test "a key's name is checked as a customer's is" {
  expect parse(each("REGISTER Door ada 1", "REGISTER door Ada 1")) fails :bad_arguments
  expect parse("{each("UNREGISTER", "KEY")} {each("", "Door", "door ada")}") fails :bad_arguments
}

test "KEYS takes a customer, and may take any name" {
  expect parse("KEYS ada") == :query(:keys("ada", none))
  expect parse("KEYS ada n") == :query(:keys("ada", "n"))
  expect parse(each("KEYS", "KEYS Ada", "KEYS ada N", "KEYS ada m n")) fails :bad_arguments
}

test "CUSTOMERS may take any name" {
  expect parse("CUSTOMERS") == :query(:customers(none))
  expect parse("CUSTOMERS n") == :query(:customers("n"))
  expect parse(each("CUSTOMERS N", "CUSTOMERS m n")) fails :bad_arguments
}

test "COPIES takes a key, and may take an id" {
  id = "0f".repeat(16)
  expect parse("COPIES door") == :query(:copies("door", none))
  expect parse("COPIES door {id}") == :query(:copies("door", id))
  expect parse(
    each("COPIES", "COPIES Door", "COPIES door shed", "COPIES door {id} {id}")
  ) fails :bad_arguments
}

test "no line makes the parser panic" (line: List<u8>) {
  _ = parse_login(line)
  _ = parse(concat([
    each("", "ALLOW ada ", "REGISTER door ada ", "START ", "HISTORY "),
    line,
  ])) catch _ {}
}
