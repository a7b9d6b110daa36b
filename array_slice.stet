// Parses selections such as "1:-1, ..., ::2", and resolves them against an array's shape.

pub module

must not panic

import ./src/span

pub type Count = span.Count
pub type Step = span.Step
pub type Range = span.Range
pub type Span = span.Span
