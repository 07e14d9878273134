// A run of whole numbers that includes both of its ends.
pub data Span { first: Int, last: Int } where first <= last

pub fn Span.only(value: Int) -> Span { Span { first: value, last: value } }

pub fn Span.has(self, value: Int) -> Bool { @first <= value <= @last }

pub fn Span.distance_to(self, value: Int) -> Int { (value - value.clamp(@first, @last)).abs() }
