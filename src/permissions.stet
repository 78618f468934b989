// One permission, and the steps that it can take. Other modules can't write its fields.
import server/store
import ./names { Name }
import ./refusal { Refusal }
import ./sessions { SessionId, Sessions }

// Later ids sort after earlier ones.
pub type PermissionId = Text

// Who took a step, and when.
pub data Stamp { by: Name, at: Moment }

pub type Stage =
  | unused
  | canceled(cancellation: Stamp)
  | started(start: Stamp, session: SessionId)
  | aborted(start: Stamp)
  | finished(start: Stamp, confirmation: Stamp)
  | destroyed(start: Stamp, destruction: Stamp)

// Returns who started the cut and when, or none if there's no cut.
pub fn Stage.start(self) -> Stamp? {
  // The commands and the rules that check them both call this, so a slip here would hide itself.
  claim (result is none) == (self is :unused | :canceled(_))
  claim if self is :started(first, _)
      | :aborted(first)
      | :finished(first, _)
      | :destroyed(first, _) {
    result == first
  }

  match self {
    :unused | :canceled(_) => none
    :started(start, _) | :aborted(start) | :finished(start, _) | :destroyed(start, _) => start
  }
}

// What a client is told. A cut that is `cutting` or `interrupted` is unresolved.
pub type Status = unused | canceled | cutting | interrupted | finished | destroyed | disputed

// The latest correction of a permission's key, and the name that it had before the first.
pub data Correction { corrected: Stamp, requested_key: Name }

pub type Permission {
  pub readonly customer: Name,
  pub readonly key: Name,
  pub readonly issued: Stamp,
  pub readonly stage: Stage,
  pub readonly overruled_destruction: Stamp? = none,  // if it was destroyed, and then confirmed
  pub readonly dispute: Stamp? = none,  // its station's first confirmation after the destruction
  pub readonly dismissal: Stamp? = none,  // a locksmith's finding that the dispute was mistaken
  pub readonly correction: Correction? = none,
}

pub Permission is store.Row

pub fn Permission.new(customer: Name, key: Name, issued: Stamp) -> Permission {
  Permission { customer, key, issued, stage: :unused }
}

// The name that the station asked for.
pub fn Permission.requested_key(self) -> Name { @correction?.requested_key else @key }

// A disputed cut is a destroyed one that a locksmith has to look at again. So it doesn't count,
// though no new permission may take its copy.
pub fn Permission.is_disputed(self) -> Bool {
  @stage is :destroyed(_, _) and @dispute is not none and @dismissal is none
}

pub fn Permission.status(self, sessions: Sessions) -> Status {
  match @stage {
    :unused => :unused
    :canceled(_) => :canceled
    :started(_, session) => if sessions.has_ended(session) { :interrupted } else { :cutting }
    :aborted(_) => :interrupted
    :finished(_, _) => :finished
    :destroyed(_, _) => if @is_disputed() { :disputed } else { :destroyed }
  }
}

// Unlike the other steps, this one can't be repeated, even by the same station. The server can't
// tell a retry from a second blank.
pub fn Permission.start(edit self, stamp: Stamp, session: SessionId) {
  match @stage {
    :unused => @stage = :started(stamp, session)
    :canceled(_) => fail Refusal.canceled
    :started(_, _) | :aborted(_) | :finished(_, _) | :destroyed(_, _) => fail Refusal.already_used
  }
}

// The steps below may be repeated after a lost reply, and the first one's record is kept.

pub fn Permission.cancel(edit self, stamp: Stamp) {
  match @stage {
    :unused => @stage = :canceled(stamp)
    :canceled(_) => {}
    :started(_, _) | :aborted(_) | :finished(_, _) | :destroyed(_, _) => fail Refusal.already_used
  }
}

// An interrupted cut can be confirmed too, since the key may have been finished with the connection
// down. A destroyed one stays destroyed, since its copy may be in use already, but is disputed.
pub fn Permission.confirm(edit self, stamp: Stamp) {
  @check_station(stamp.by)
  match @stage {
    :started(start, _) | :aborted(start) => @stage = :finished(start, stamp)
    :destroyed(_, _) => if @dispute is none { @dispute = stamp }
    :finished(_, _) => {}
    :unused => fail Refusal.not_started
    :canceled(_) => fail Refusal.canceled
  }
}

// A locksmith has found that the key works, even if its blank was recorded as destroyed.
pub fn Permission.confirm_as_locksmith(edit self, stamp: Stamp, sessions: Sessions) {
  match @stage {
    :started(_, session) if not sessions.has_ended(session) => fail Refusal.still_cutting
    :started(start, _) | :aborted(start) => @stage = :finished(start, stamp)
    :destroyed(start, destruction) => {
      @overruled_destruction = destruction
      @stage = :finished(start, stamp)
    }
    :finished(_, _) => {}
    :unused => fail Refusal.not_started
    :canceled(_) => fail Refusal.canceled
  }
}

// The station gives up on a spoiled blank. The cut still counts.
pub fn Permission.abort(edit self, station: Name) {
  @check_station(station)
  match @stage {
    :started(start, _) => @stage = :aborted(start)
    :aborted(_) => {}
    :unused => fail Refusal.not_started
    :canceled(_) => fail Refusal.canceled
    :finished(_, _) => fail Refusal.finished
    :destroyed(_, _) => fail Refusal.destroyed
  }
}

pub fn Permission.destroy(edit self, stamp: Stamp, sessions: Sessions) {
  match @stage {
    :started(_, session) if not sessions.has_ended(session) => fail Refusal.still_cutting
    :started(start, _) | :aborted(start) => @stage = :destroyed(start, stamp)
    :destroyed(_, _) => {}
    :unused => fail Refusal.not_started
    :canceled(_) => fail Refusal.canceled
    :finished(_, _) => fail Refusal.finished
  }
}

// A locksmith has found that a disputed cut's blank really was destroyed. The dispute stays in the
// record, so there can't be a second.
pub fn Permission.dismiss(edit self, stamp: Stamp) {
  if @stage is not :destroyed(_, _) or @dispute is none { fail Refusal.not_disputed }
  if @dismissal is none { @dismissal = stamp }
}

// Makes this a permission for another key. That isn't a step, and leaves its stage alone.
pub fn Permission.correct(edit self, key: Name, stamp: Stamp, sessions: Sessions) {
  if @status(sessions) is :cutting { fail Refusal.still_cutting }
  @correction = Correction { corrected: stamp, requested_key: @requested_key() }
  @key = key
}

fn Permission.check_station(self, station: Name) {
  if @stage.start() is some(start) and start.by != station { fail Refusal.other_station }
}
