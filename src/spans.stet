// A stretch of time on the wall clock, from `start` up to `end`.
pub data Span { start: Moment, end: Moment } where start <= end

pub fn Span.between(a: Moment, b: Moment) -> Span { Span { start: min(a, b), end: max(a, b) } }

pub fn Span.length(self) -> Duration { @end - @start }
