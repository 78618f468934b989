// One permission, and the steps that it can take. Other modules can't write its fields.
import server/store
import ./names { Name }
import ./refusal { Refusal }

// Later ids sort after earlier ones.
pub type PermissionId = Text

// Who took a step, and when.
pub data Stamp { by: Name, at: Moment }

pub type Stage =
  | unused
  | canceled(cancellation: Stamp)
  | unresolved(start: Stamp)
  | finished(start: Stamp, confirmation: Stamp)

pub type Permission {
  pub readonly customer: Name,
  pub readonly key: Name,
  pub readonly issued: Stamp,
  pub readonly stage: Stage,
}

pub Permission is store.Row

pub fn Permission.new(customer: Name, key: Name, issued: Stamp) -> Permission {
  Permission { customer, key, issued, stage: :unused }
}

// Unlike the other steps, this one can't be repeated, even by the same station. The server can't
// tell a retry from a second blank.
pub fn Permission.start(edit self, stamp: Stamp) {
  match @stage {
    :unused => @stage = :unresolved(stamp)
    :canceled(_) => fail Refusal.canceled
    :unresolved(_) | :finished(_, _) => fail Refusal.already_used
  }
}

// The steps below may be repeated after a lost reply, and the first one's record is kept.

pub fn Permission.cancel(edit self, stamp: Stamp) {
  match @stage {
    :unused => @stage = :canceled(stamp)
    :canceled(_) => {}
    :unresolved(_) | :finished(_, _) => fail Refusal.already_used
  }
}

pub fn Permission.confirm(edit self, stamp: Stamp) {
  match @stage {
    :unresolved(start) | :finished(start, _) if start.by != stamp.by => fail Refusal.other_station
    :unresolved(start) => @stage = :finished(start, stamp)
    :finished(_, _) => {}
    :unused => fail Refusal.not_started
    :canceled(_) => fail Refusal.canceled
  }
}
