// A stretch of time on the wall clock, from `start` up to `end`.
pub data Span { start: Moment, end: Moment } where start <= end

pub fn Span.between(a: Moment, b: Moment) -> Span { Span { start: min(a, b), end: max(a, b) } }

pub fn Span.length(self) -> Duration { @end - @start }

pub fn Span.fraction_before(self, moment: Moment) -> F64 {
  F64((moment - @start).micros()) / F64(@length().micros())
}
