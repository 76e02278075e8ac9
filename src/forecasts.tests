import ./drawings { drawn }
import ./plan_reader
import ./plans { Plan }
import ./times { Time }

// The next time to get through gate A or B, and then gate C.
fn next_after(at: Str, length: Int, source: Str) -> Text {
  station = drawn("1 : =[A B]=[C]=")
  var plan = Plan()
  plan_reader.add_file(edit plan, station, source, has_visit: true)

  from = (Time.read(at) else panic("{at} is a time")).minute
  conditions = Conditions { plan, visit: Span { from, until: from + length } }
  forecast = forecast_for(station, conditions) else panic("there's a visit")
  forecast.next_time(Journey { starts: [0], goals: [2] }).map(minute => "{Time { minute }}")
    else "none"
}

const noon = "2027-03-06 12:00"

test "the next time is when an outage ends, wherever in an hour that falls" {
  ends = "2027-03-06 {each("12:01", "12:59", "13:00", "13:01", "23:59")}"
  expect next_after(noon, each(1, 30, 1440), "C [until {ends}]") == ends
}

test "a gap only counts if the whole visit fits in it" {
  source = "C [until 2027-03-06 14:00]\nC [from 2027-03-06 14:30 until 2027-03-06 16:00]"
  expect next_after(noon, 30, source) == "2027-03-06 14:00"
  expect next_after(noon, 31, source) == "2027-03-06 16:00"
  expect next_after(noon, 1439, "C [daily from 12:00 until 12:01]") == "2027-03-06 12:01"
  expect next_after(noon, 1440, "C [daily from 12:00 until 12:01]") == "none"
}

test "one route has to be open for the whole visit, even if some route always is" {
  source = "A [daily from 00:00 until 12:00]\nB [daily from 12:00 until 00:00]"
  expect next_after("2027-03-06 11:45", 30, source) == "2027-03-06 12:00"
  expect next_after("2027-03-06 11:45", 721, source) == "none"
}

test "the 365th day counts to the minute, even if the visit ends after it" {
  expect next_after(noon, 30, "C [until 2028-03-05 12:00]") == "2028-03-05 12:00"
  expect next_after(noon, 30, "C [until 2028-03-05 12:01]") == "none"
  expect next_after(noon, 30, "C [until 2028-03-05 12:00]\nC [from 2028-03-05 12:29]") == "none"
}

test "the next time may be after the last year that can be written" {
  expect next_after("2999-12-31 23:45", 30, "A, B [daily from 23:30 until 05:45]")
    == "3000-01-01 05:45"
}

test "a line with no period closes equipment for good" {
  expect next_after(noon, 30, "C [until 2027-03-06 14:00]\nC") == "none"
}
