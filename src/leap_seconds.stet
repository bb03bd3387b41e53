// The JSON and CSV readers take a leap second for the second after it, which puts times out of
// order. They still decide which times are valid, since each takes spellings of its own, and the
// text is looked at again to find the leap seconds.

// `decoded` is what a reader made of `written`. Any time in a leap second becomes the last
// microsecond of the second before it.
pub fn corrected(decoded: Moment, written: Str) -> Moment {
  // In every spelling, the first colon is followed by the minute, and then by any seconds.
  (_, after_hour) = written.cut(':')
  if after_hour?.bytes.slice(2, 5) == ":60".bytes { decoded.round_down(1s) - 1us } else { decoded }
}

// A leap second is decoded as the first second of a day in UTC, so no other time needs correcting.
pub fn could_be_one(decoded: Moment) -> Bool { decoded - decoded.round_down(24h) < 1s }
