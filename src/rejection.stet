// Why a request or a sample was refused. The client is sent the case's name.
pub type Rejection =
  | unknown   // It isn't a command.
  | invalid   // A field is missing, malformed or out of range.
  | missing   // No roof has that name.
  | exists    // A different roof has that name.
  | panels    // The number of panels isn't the roof's.
  | full      // There's no room for another roof.
  | clock     // The sample is dated in the future, or too long ago.
  | conflict  // The interval has a different sample, and this one doesn't just fill in its `-`s.
