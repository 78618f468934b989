// One permission, and the steps that it can take. Other modules can't write its fields.
import server/store
import ./names { Name }

// Later ids sort after earlier ones.
pub type PermissionId = Text

// Who took a step, and when.
pub data Stamp { by: Name, at: Moment }

pub type Stage = unused | canceled(cancellation: Stamp)

pub type Permission {
  pub readonly customer: Name,
  pub readonly key: Name,
  pub readonly issued: Stamp,
  pub readonly stage: Stage,
}

pub Permission is store.Row

pub fn Permission.new(customer: Name, key: Name, issued: Stamp) -> Permission {
  Permission { customer, key, issued, stage: :unused }
}

pub fn Permission.cancel(edit self, stamp: Stamp) {
  match @stage {
    :unused => @stage = :canceled(stamp)
    :canceled(_) => {}  // The first reply may have been lost.
  }
}
