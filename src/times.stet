// Helpers for times that may not be known.

pub fn later(a: Moment?, b: Moment?) -> Moment? {
  if a is some(first) and b is some(second) { max(first, second) } else { a else b }
}

pub fn earlier(a: Moment?, b: Moment?) -> Moment? {
  if a is some(first) and b is some(second) { min(first, second) } else { a else b }
}
