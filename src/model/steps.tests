// The steps that the model and the real code are both taken through. There are few names and small
// numbers, so that generated steps often meet.

pub type Person = front | back | lou

// The front station has two connections.
pub table Connection | person: Person {
  front              | :front
  front_too          | :front
  back               | :back
  lou                | :lou
}

pub type Customer = ada | bo
pub type KeyName = door | shed
pub type Verb = start | confirm | abort | cancel | destroy | dismiss
pub type Small = Int where 0 <= it <= 3

pub type Step =
  | allow(Connection, Customer, Small)
  | register(Connection, KeyName, Customer, Small)
  | unregister(Connection, KeyName)
  | request(Connection, Customer, KeyName)
  | present(Connection, Verb, Small)     // The number counts back from the latest permission.
  | correct(Connection, Small, KeyName)  // So does this one.
  | reconnect(Connection)
  | restart

// The id of the permission that was issued in this position, counting from 0.
pub fn id_at(position: Int) -> Text {
  if position < 0 { "f".repeat(32) } else { position.zero_pad(32) }
}

// Returns the ways for the latest permission, which is Ada's, to reach each of its stages.
pub fn paths_to_each_stage() -> List<List<Step>> {
  start: Step = :present(:front, :start, 0)
  abort: Step = :present(:front, :abort, 0)
  destroy: Step = :present(:lou, :destroy, 0)
  dispute: Step = :present(:front, :confirm, 0)
  dismiss: Step = :present(:lou, :dismiss, 0)
  [
    [],
    [:present(:lou, :cancel, 0)],
    [start],
    [start, :restart],
    [start, :request(:front_too, :ada, :door), :reconnect(:front_too)],
    [start, :request(:front_too, :ada, :door), :reconnect(:front)],
    [start, :present(:front_too, :abort, 0)],
    [start, abort],
    [start, abort, :present(:front, :confirm, 0)],
    [start, abort, :present(:lou, :confirm, 0)],
    [start, abort, destroy],
    [start, abort, destroy, :allow(:lou, :ada, 0)],
    [start, abort, destroy, :present(:lou, :confirm, 0)],
    [start, abort, destroy, dispute],
    [start, abort, destroy, :allow(:lou, :ada, 0), dispute],
    [start, abort, destroy, dispute, :present(:lou, :confirm, 0)],
    [start, abort, destroy, dispute, dismiss],
    [start, abort, destroy, dispute, dismiss, :allow(:lou, :ada, 0)],
    [start, abort, destroy, dispute, dismiss, :present(:lou, :confirm, 0)],
    [start, :present(:front, :confirm, 0)],
    [start, :reconnect(:front), destroy],
  ]
}
