// Which connections are still open. A cut records the session that started it, and is interrupted
// once that has ended. So a disconnect or a crash needs no write, which could fail or never happen.

// `run` is different each time that the server starts, and `number` counts from 0 within a run.
pub data SessionId { run: Text, number: Int }

pub type Sessions { run: Text, next_number: Int = 0, open: Set<Int> = Set() }
  // A session that has ended never comes back, so an interrupted cut stays interrupted.
  claim every method {
    every id: SessionId {
      if (old self).has_ended(id) { @has_ended(id) }
    }
  }
  claim @next_number >= 0

// Whether `begin` has returned this id in this run.
spec fn Sessions.has_begun(self, id: SessionId) -> Bool {
  id.run == @run and 0 <= id.number < @next_number
}

pub shared port LiveSessions = Sessions { begin, end, snapshot }

// A connection's task owns this, so the session ends however the task does.
pub unique type Session { pub readonly id: SessionId } cleanup LiveSessions.end(id)

pub fn Session.new() -> Session {
  claim LiveSessions.begin returned result.id

  Session { id: LiveSessions.begin() }
}

pub fn Sessions.new(run: Str) -> Sessions {
  // Every session of another run has ended, and none of this run's has.
  claim every id: SessionId {
    if id.number >= 0 { result.has_ended(id) == (id.run != run) }
  }

  Sessions { run }
}

pub fn Sessions.begin(edit self) -> SessionId {
  // No two connections share a session.
  claim not (old self).has_begun(result) and @has_begun(result)
  claim every id: SessionId {
    if (old self).has_begun(id) { @has_begun(id) }
  }

  // The new session hasn't ended, even to an earlier snapshot, and no other is affected.
  claim not @has_ended(result) and not (old self).has_ended(result)
  claim every id: SessionId { @has_ended(id) == (old self).has_ended(id) }

  number = @next_number
  @next_number += 1
  @open.add(number)
  SessionId { run: @run, number }
}

pub fn Sessions.end(edit self, id: SessionId) {
  // That session ends, and no other does.
  claim if (old self).has_begun(id) { @has_ended(id) }
  claim every other: SessionId {
    @has_begun(other) == (old self).has_begun(other)
      and (other == id or @has_ended(other) == (old self).has_ended(other))
  }

  if id.run == @run { @open.swap_remove(id.number) }
}

// A change to the store can't call a port, so it's given a copy.
pub fn Sessions.snapshot(self) -> Sessions {
  claim identical(result, self)

  self
}

// An old snapshot errs on the safe side, since a session that began after it doesn't look ended.
pub fn Sessions.has_ended(self, id: SessionId) -> Bool {
  id.run != @run or (id.number < @next_number and not @open.has(id.number))
}
