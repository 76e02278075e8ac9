// When an outage applies.
import ./times { MinuteOfDay, Span, Time, minutes_per_day }

// The same part of every day. It crosses midnight if `until` is the earlier time.
pub data Daily { from: MinuteOfDay, until: MinuteOfDay } where from != until

pub type Period = always | from(Int) | until(Int) | between(Span) | daily(Daily)

// What a period means, in README.md's words. This shares nothing with the code below.
pub spec fn Period.covers(self, minute: Int) -> Bool {
  match self {
    :always => true
    :from(from) => from <= minute
    :until(until) => minute < until
    :between(span) => span.from <= minute < span.until
    :daily(daily) => {
      clock = minute.floor_mod(1440)
      if daily.from < daily.until {
        daily.from <= clock < daily.until
      } else {
        daily.from <= clock or clock < daily.until
      }
    }
  }
}

pub spec fn Period.covers_any(self, from: Int, until: Int) -> Bool {
  any minute in from..until { @covers(minute) }
}

// The first unbroken stretch of the window that the period covers.
pub fn Period.first_stretch(self, window: Span) -> Span? {
  claim (result is not none) == @covers_any(window.from, window.until)
  claim if result is some(stretch) {
    window.from <= stretch.from
      and stretch.until <= window.until
      and not @covers_any(window.from, stretch.from)
      and every minute in stretch.from..stretch.until { @covers(minute) }
  }

  (starts, ends) = match self {
    :always => (window.from, window.until)
    :from(from) => (from, window.until)
    :until(until) => (window.from, until)
    :between(span) => (span.from, span.until)
    :daily(daily) => daily.first_to_end_after(window.from)
  }

  (from, until) = (max(starts, window.from), min(ends, window.until))
  prove if from < until { @covers(from) }
  if from < until { Span { from, until } } else { none }
}

fn Daily.first_to_end_after(self, minute: Int) -> (Int, Int) {
  ends = minute + 1 + (@until - minute - 1).floor_mod(minutes_per_day)
  (ends - (@until - @from).floor_mod(minutes_per_day), ends)
}

pub type InvalidPeriod = form | time | time_of_day | backward | equal_times

pub InvalidPeriod is Shown {
  fn text(self) -> Text {
    match self {
      :form => "a period is written as [until TIME], [from TIME], [from TIME until TIME] or "
        + "[daily from 23:30 until 05:45], and only a colon and a reason may follow it"
      :time =>
        "a period needs a time such as 2027-03-06 21:30 that exists, in the years 2000 to 2999"
      :time_of_day => "a daily period needs times such as 05:45, from 00:00 to 23:59"
      :backward => "a period has to end after it starts"
      :equal_times => "a daily period's two times have to differ"
    }
  }
}

// Reads what's between a period's brackets.
pub fn read_period(text: Str) -> Period {
  match text.split(' ').list() {
    ["from", date, clock] => :from(read_time(date, clock))
    ["until", date, clock] => :until(read_time(date, clock))
    ["from", first_date, first_clock, "until", last_date, last_clock] => {
      (from, until) = (read_time(first_date, first_clock), read_time(last_date, last_clock))
      if until <= from { fail InvalidPeriod.backward }
      :between(Span { from, until })
    }
    ["daily", "from", first_clock, "until", last_clock] => {
      from = times.read_time_of_day(first_clock) else fail InvalidPeriod.time_of_day
      until = times.read_time_of_day(last_clock) else fail InvalidPeriod.time_of_day
      if until == from { fail InvalidPeriod.equal_times }
      :daily(Daily { from, until })
    }
    else => fail InvalidPeriod.form
  }
}

fn read_time(date: Str, clock: Str) -> Int {
  (Time.read("{date} {clock}") else fail InvalidPeriod.time).minute
}
