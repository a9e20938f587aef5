// What can become of a sensor's report. Sensors get no reply, so the crew reads tallies of these.
pub type Fate =
  | matched
  | stray  // It's near no stroke of the pattern.
  | in_break
  | searched  // Its section's beat was still being found.
  | located   // It gave only a position.
  | repeated
  | late       // Its bar had been closed.
  | in_future  // Its sensor's clock is ahead of the server's.
  | not_started
  | unknown_name
  | full  // There's no room for another sensor.
  | malformed
  | unsigned  // This counts datagrams, and not lines.
