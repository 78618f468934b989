import ./sessions { SessionId }

// Ada has this many interrupted cuts, with the ids 000, 001 and so on.
fn state_with_cuts(count: Int) -> State {
  var state = State.new()
  state.set_allowance("ada", 1_000)
  for number in 0..count {
    id = number.zero_pad(3)
    state.issue(id, "ada", "door", Stamp { by: "front", at: Moment.epoch() })
    start = Stamp { by: "back", at: Moment.epoch() + 1m }
    state.start(id, start, SessionId { run: "old", number: 0 })
  }

  state
}

test "a permission is shown with the time of each step" {
  expect run(state_with_cuts(1), Sessions("new"), :show("000"))
    == "OK 000 interrupted ada door issued=front@1970-01-01T00:00:00.000Z "
      + "started=back@1970-01-01T00:01:00.000Z"
}

test "a listing comes in pages of 100, and says when there are more" {
  pages: List<(Query, Query)> = [
    (:review(none), :review("099")),
    (:history("ada", none), :history("ada", "099")),
    (:copies("door", none), :copies("door", "099")),
  ]
  (first_page, last_page) = pages[each(0..pages.size)]
  state = state_with_cuts(200)
  first = run(state, Sessions("new"), first_page)
  last = run(state, Sessions("new"), last_page)
  expect first.lines()[0] == "OK 100 more" and last.lines()[0] == "OK 100 end"

  lines = first.lines()[1..] + last.lines()[1..]
  expect lines.filter_map(line => line.cut(' ').0.to_int()) == List.filled_by(200, i => i)
}

// Ada owns these keys, and Bo owns one whose name sorts among them.
fn state_with_keys(names: [Name]) -> State {
  var state = State.new()
  stamp = Stamp { by: "lou", at: Moment.epoch() }
  for customer in ["ada", "bo"] { state.set_allowance(customer, 1) }
  for name in names { state.register(name, "ada", 1, stamp) }
  state.register("050-bo", "bo", 1, stamp)
  state
}

// Returns a page's heading, and then the name that begins each of its lines.
fn names_listed(state: State, query: Query) -> List<Text> {
  lines = run(state, Sessions("new"), query).lines()
  [copy lines[0]] + lines[1..].map(line => copy line.cut(' ').0)
}

fn adas_keys(state: State, after: Name?) -> List<Text> { names_listed(state, :keys("ada", after)) }

test "a customer's keys are listed in byte order, after any name" {
  state = state_with_keys(["b", "a_", "aa", "a9", "a10", "a.", "a-", "a"])
  expect adas_keys(state, none) == ["OK 8 end", "a", "a-", "a.", "a10", "a9", "a_", "aa", "b"]
  expect adas_keys(state, "a") == ["OK 7 end", "a-", "a.", "a10", "a9", "a_", "aa", "b"]
  expect adas_keys(state, "a2") == ["OK 4 end", "a9", "a_", "aa", "b"]
  expect adas_keys(state, each("b", "z")) == ["OK 0 end"]
}

test "a customer's keys come in pages of 100" {
  names = List.filled_by(200, number => Name(number.zero_pad(3)))
  state = state_with_keys(names)
  first = adas_keys(state, none)
  last = adas_keys(state, "099")
  expect first[0] == "OK 100 more" and last[0] == "OK 100 end"
  expect (first[1..] + last[1..]).join(" ") == names.join(" ")
}

fn state_with_customers(names: [Name]) -> State {
  var state = State.new()
  for name in names { state.set_allowance(name, 0) }
  state
}

test "customers are listed in byte order, after any name" {
  state = state_with_customers(["b", "a_", "aa", "a9", "a10", "a.", "a-", "a"])
  expect names_listed(state, :customers(none))
    == ["OK 8 end", "a", "a-", "a.", "a10", "a9", "a_", "aa", "b"]
  expect names_listed(state, :customers("a9")) == ["OK 3 end", "a_", "aa", "b"]
  expect names_listed(state, :customers("a2")) == ["OK 4 end", "a9", "a_", "aa", "b"]
  expect names_listed(state, :customers("b")) == ["OK 0 end"]
}

test "customers come in pages of 100" {
  names = List.filled_by(200, number => Name(number.zero_pad(3)))
  state = state_with_customers(names)
  first = names_listed(state, :customers(none))
  last = names_listed(state, :customers("099"))
  expect first[0] == "OK 100 more" and last[0] == "OK 100 end"
  expect (first[1..] + last[1..]).join(" ") == names.join(" ")
}
