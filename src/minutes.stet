// A set of the minutes of one hour, counted from 0. Each is a bit of one word.
import ./times { minutes_per_hour }

pub type Minutes { bits: u64 } where bits < 1 << minutes_per_hour

pub spec fn Minutes.has(self, minute: Int) -> Bool {
  opaque
  0 <= minute < 60 and has_bit(@bits, minute)
}

// Those of the hour's minutes that lie from `from` up to `until`, which may be outside it.
pub fn Minutes.between(from: Int, until: Int) -> Minutes {
  claim every minute in 0..60 { result.has(minute) == (from <= minute < until) }

  Minutes { bits: bits_below(until) & ~bits_below(from) }
}

fn bits_below(minute: Int) -> u64 { (u64(1) << minute.clamp(0, minutes_per_hour)) - 1 }

pub fn Minutes.all() -> Minutes { Minutes.between(0, minutes_per_hour) }

pub fn Minutes.empty() -> Minutes { Minutes.between(0, 0) }

pub fn Minutes.union(self, other: Minutes) -> Minutes {
  claim every minute in 0..60 { result.has(minute) == (@has(minute) or other.has(minute)) }

  Minutes { bits: @bits | other.bits }
}

pub fn Minutes.intersection(self, other: Minutes) -> Minutes {
  claim every minute in 0..60 { result.has(minute) == (@has(minute) and other.has(minute)) }

  Minutes { bits: @bits & other.bits }
}

pub fn Minutes.difference(self, other: Minutes) -> Minutes {
  claim every minute in 0..60 {
    result.has(minute) == (@has(minute) and not other.has(minute))
  }

  Minutes { bits: @bits & ~other.bits }
}

pub fn Minutes.is_empty(self) -> Bool {
  claim result == every minute in 0..60 { not @has(minute) }

  @bits == 0
}

pub fn Minutes.has_all(self, other: Minutes) -> Bool {
  claim result == every minute in 0..60 {
    if other.has(minute) { @has(minute) }
  }

  other.difference(self).is_empty()
}

pub fn Minutes.first(self) -> Int? {
  claim if result is some(minute) { 0 <= minute < 60 and @has(minute) }
  claim every minute in 0..(result else 60) { not @has(minute) }

  if @is_empty() { none } else { @bits.trailing_zeros() }
}

expect Minutes.between(-5, 99) == Minutes.all() and Minutes.between(9, 3).is_empty()
expect Minutes.between(59, 61).first() == 59 and Minutes.between(60, 61).first() is none
expect Minutes.all().difference(Minutes.between(0, 7)).first() == 7
