// Why a request was refused. The client gets "ERR" and the case's name, and nothing has changed.
pub type Refusal =
  | unknown_command  // The line isn't a command.
  | bad_arguments    // An argument is missing, extra, malformed or out of range.
