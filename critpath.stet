// Finds the chain of operations that determined when a request or a build finished.

pub module

import ./span

pub type Span = span.Span
pub type Problem = span.Problem
