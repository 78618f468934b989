// Why a request was refused. The client gets "ERR" and the case's name, and nothing has changed.
// The one "ERR" that records something isn't a Refusal, but `commands.Outcome.too_late`.
pub type Refusal =
  | login_required  // The first line isn't a LOGIN with a role and a token.
  | bad_token  // Nobody in that role has that token.
  | try_later  // This address has guessed at too many tokens.
  | unknown_command  // The line isn't a command.
  | bad_arguments  // An argument is missing, extra, malformed or out of range.
  | forbidden  // The command is for the other role.
  | unknown_customer  // No locksmith has given that customer an allowance.
  | unknown_permission  // No permission has that id.
  | unknown_key  // The key isn't registered.
  | other_customer  // The key is registered to someone else.
  | corrected  // The name that the station asked for is registered, and isn't the permission's key.
  | allowance_full  // Finished keys, unresolved cuts and unused permissions fill the allowance.
  | key_full  // Those for that key, whichever customer they're for, fill the key's limit.
  | disputed  // Disputed cuts would need all that's left of the allowance, or of the key's limit.
  | below_usage  // The new allowance or limit is less than what already counts against it.
  | already_used  // The permission has started a cut.
  | canceled  // The permission was canceled.
  | not_started  // The permission hasn't started a cut.
  | other_station  // Another station started the cut.
  | finished  // The cut was confirmed.
  | still_cutting  // The station that started the cut is still connected, and hasn't aborted it.
  | destroyed  // A locksmith has recorded the blank as destroyed.
  | not_disputed  // The permission isn't a destroyed cut that its station has tried to confirm.
