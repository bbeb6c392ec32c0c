// What the package means by a reading of a damaged list, which may have lost steps or been cut off.

pub module

// The step `scripts[source][step]`.
pub data StepId { source: Size, step: Size }
