import ./sessions { SessionId }

// Ada has this many interrupted cuts, with the ids 000, 001 and so on.
fn state_with_cuts(count: Int) -> State {
  var state = State.new()
  state.set_allowance("ada", 1_000)
  for number in 0..count {
    id = number.zero_pad(3)
    state.issue(id, "ada", "door", Stamp { by: "front", at: Moment.epoch() })
    start = Stamp { by: "back", at: Moment.epoch() + 1m }
    state.advance(id, permission => permission.start(start, SessionId { run: "old", number: 0 }))
  }

  state
}

test "a permission is shown with the time of each step" {
  expect run(state_with_cuts(1), Sessions("new"), :show("000"))
    == "OK 000 interrupted ada door issued=front@1970-01-01T00:00:00.000Z "
      + "started=back@1970-01-01T00:01:00.000Z"
}

test "a listing comes in pages of 100, and says when there are more" {
  pages: List<(Query, Query)> = [
    (:review(none), :review("099")),
    (:history("ada", none), :history("ada", "099")),
    (:copies("door", none), :copies("door", "099")),
  ]
  (first_page, last_page) = pages[each(0..pages.size)]
  state = state_with_cuts(200)
  first = run(state, Sessions("new"), first_page)
  last = run(state, Sessions("new"), last_page)
  expect first.lines()[0] == "OK 100 more" and last.lines()[0] == "OK 100 end"

  lines = first.lines()[1..] + last.lines()[1..]
  expect lines.filter_map(line => line.cut(' ').0.to_int()) == List.filled_by(200, i => i)
}
