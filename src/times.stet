// Times on the station's own clock, on which every day has 24 hours. A time is a count of minutes
// from the start of 1970. Each has just one written form, in a file and on the command line.
import time { Date, TimeOfDay }

// Claims and specs write out 60, 24 and 1440, and don't use these constants. If they did, a slip
// in one would change the code and its claims alike, and the proofs would still pass.
pub const minutes_per_hour = 60
pub const hours_per_day = 24
pub const minutes_per_day = hours_per_day * minutes_per_hour

pub type MinuteOfDay = Int where 0 <= it < minutes_per_day

// Reads a time such as 05:45.
pub fn read_time_of_day(text: Str) -> MinuteOfDay? {
  if text.size != "05:45".size { return none }

  clock = try TimeOfDay.parse(text)
  clock.hour * minutes_per_hour + clock.minute
}

pub data Time { minute: Int }

pub Time is Shown {
  fn text(self) -> Text {
    moment = Moment.from_seconds(@minute * 60)
    clock = time.time_of_day(moment)
    "{time.date(moment)} {clock.hour.zero_pad(2)}:{clock.minute.zero_pad(2)}"
  }
}

pub Time is FromText {
  misfit = "must be a time such as \"2027-03-06 21:30\", in the years 2000 to 2999"

  fn read(text: Str) -> Time? {
    (day, clock) = text.cut(' ')
    date = try Date.parse(day)
    if date.year is not 2000..=2999 { return none }

    Time { minute: date.day_number() * minutes_per_day + try read_time_of_day(try clock) }
  }
}

// How long a passenger needs.
pub data Allowance { minutes: Int } where 1 <= minutes <= minutes_per_day

pub const default_allowance = Allowance { minutes: 30 }

pub Allowance is Shown {
  fn text(self) -> Text { "{@minutes}min" }
}

pub Allowance is FromText {
  misfit = "must be from 1min to 1440min, as in 45min"

  fn read(text: Str) -> Allowance? {
    minutes = try (try text.strip_suffix("min")).parse_digits(10)
    if 1 <= minutes <= minutes_per_day { Allowance { minutes: Int(minutes) } } else { none }
  }
}

// The minutes from `from` up to `until`, which isn't one of them.
pub data Span { from: Int, until: Int } where from < until

pub Span is Shown {
  fn text(self) -> Text { "{Time { minute: @from }} until {Time { minute: @until }}" }
}
