// Times and spans for tests.
import ./spans { Span }
import ./utc

pub const midnight = 1_577_836_800 * utc.second  // of 2020-01-01

pub fn micros(start: Int, end: Int) -> Span { Span { start, end } }
pub fn ms(start: Int, end: Int) -> Span { micros(start * 1000, end * 1000) }
pub fn seconds(start: Int, end: Int) -> Span { ms(start * 1000, end * 1000) }
