// Something that a caller has injected, and that may end by itself.

// A number of simulated seconds that a caller gives, which is a day at most.
pub type Span = Int where 1 <= it <= 86_400

pub type Fault<T> { pub readonly level: T, ends_at: Int? }

// With no span, the fault lasts until another replaces it.
pub fn begin<T>(take level: T, span: Span?, now: Int) -> Fault<T> {
  Fault { level, ends_at: span.map(seconds => now + seconds) }
}

pub fn expire<T>(edit current: Fault<T>?, now: Int) {
  if current?.ends_at == now { current = none }
}
