// Why a request was refused. The client is sent the case's name.
pub type Rejection =
  | unknown  // It isn't a command.
  | invalid  // A field is missing, malformed or out of range.
  | denied   // The token is wrong.
  | missing  // No roof has that name.
  | exists   // A different roof has that name.
  | panels   // The number of panels isn't the roof's.
  | full     // There's no room for another roof.
