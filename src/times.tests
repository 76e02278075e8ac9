fn later_by(text: Str, minutes: Int) -> Text {
  start = Time.read(text) else panic("{text} is a time")
  "{Time { minute: start.minute + minutes }}"
}

test later_by {
  "2000-01-01 00:00", 0       => "2000-01-01 00:00"
  "2027-03-06 21:30", 45      => "2027-03-06 22:15"
  "2027-02-28 23:59", 1       => "2027-03-01 00:00"
  "2028-02-28 23:59", 1       => "2028-02-29 00:00"
  "2000-02-29 23:59", 1       => "2000-03-01 00:00"
  "2100-02-28 23:59", 1       => "2100-03-01 00:00"
  "2027-03-06 12:00", 525_600 => "2028-03-05 12:00"
  "2999-12-31 23:59", 1       => "3000-01-01 00:00"
}

test "a time that doesn't exist is refused" {
  expect Time.read("{each("2027-02-29", "2100-02-29", "2027-04-31", "2027-13-01")} 12:00") is none
  expect Time.read("{each("2027-00-01", "2027-01-00", "1999-12-31", "3000-01-01")} 12:00") is none
  expect Time.read("2027-03-06 {each("24:00", "12:60", "23:60")}") is none
}

test "a time in any other form is refused" {
  expect Time.read("2027-03-06{each("", " ", "T21:30", "  21:30", " 21:30 ", " 21:30:00")}") is none
  expect Time.read("2027-03-06 {each("9:30", "09.30", "0930", "+9:30", "9:030", "09:3")}") is none
  expect Time.read("{each("", "2027-3-6", "27-03-06", "2027/03/06", " 2027-03-06")} 21:30") is none
  expect Time.read("{each("02027-03-06", "+2027-03-06", "2027-+3-06")} 21:30") is none
}

test "an allowance is from 1 to 1440 minutes" {
  expect Allowance.read("1min")?.minutes == 1 and Allowance.read("1440min")?.minutes == 1440
  expect Allowance.read("{each("", "0", "1441", "-5", "+5", "4.5", "45 ", "9".repeat(20))}min")
    is none
  expect Allowance.read(each("45", "45m", "45mins", "45MIN", "1h")) is none
}
