// What the package means by a reading of a damaged list, which may have lost steps or been cut off.

pub module

// The step `scripts[source][step]`.
pub data StepId { source: Size, step: Size }

// What became of a step in a reading. It's lost if the reading passes over it on the way to one
// that's seen, or if it's never reached and the scripts must finish.
pub type Fate = seen | lost | not_reached
