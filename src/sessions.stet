// Which connections are still open. A cut records the session that started it, and is interrupted
// once that has ended. So a disconnect or a crash needs no write, which could fail or never happen.

// `run` is different each time that the server starts, and `number` counts from 0 within a run.
pub data SessionId { run: Text, number: Int }

pub type Sessions { run: Text, next_number: Int = 0, open: Set<Int> = Set() }

pub shared port LiveSessions = Sessions { begin, end, snapshot }

// A connection's task owns this, so the session ends however the task does.
pub unique type Session { pub readonly id: SessionId } cleanup LiveSessions.end(id)

pub fn Session.new() -> Session { Session { id: LiveSessions.begin() } }

pub fn Sessions.new(run: Str) -> Sessions { Sessions { run } }

pub fn Sessions.begin(edit self) -> SessionId {
  number = @next_number
  @next_number += 1
  @open.add(number)
  SessionId { run: @run, number }
}

pub fn Sessions.end(edit self, id: SessionId) { @open.swap_remove(id.number) }

// A change to the store can't call a port, so it's given a copy.
pub fn Sessions.snapshot(self) -> Sessions { self }

// An old snapshot errs on the safe side, since a session that began after it doesn't look ended.
pub fn Sessions.has_ended(self, id: SessionId) -> Bool {
  id.run != @run or (id.number < @next_number and not @open.has(id.number))
}
