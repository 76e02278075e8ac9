// The first stretch that a period covers on 6 and 7 March.
fn first_in_weekend(period: Str) -> Text {
  weekend = Span { from: read_time("2027-03-06", "00:00"), until: read_time("2027-03-08", "00:00") }
  read_period(period).first_stretch(weekend).map(stretch => "{stretch}".replace("2027-03-", ""))
    else "none"
}

test first_in_weekend {
  "until 2027-03-06 14:00"                       => "06 00:00 until 06 14:00"
  "until 2027-03-06 00:01"                       => "06 00:00 until 06 00:01"
  "until 2027-03-06 00:00"                       => "none"
  "from 2027-03-07 23:59"                        => "07 23:59 until 08 00:00"
  "from 2027-03-08 00:00"                        => "none"
  "from 2027-03-06 22:00 until 2027-03-07 05:00" => "06 22:00 until 07 05:00"
  "from 2000-01-01 00:00 until 2999-12-31 23:59" => "06 00:00 until 08 00:00"
  "daily from 09:00 until 09:01"                 => "06 09:00 until 06 09:01"
  "daily from 23:30 until 05:45"                 => "06 00:00 until 06 05:45"
  "daily from 23:30 until 00:00"                 => "06 23:30 until 07 00:00"
  "daily from 00:01 until 00:00"                 => "06 00:01 until 07 00:00"
}

test "a period has to last for a minute or more" {
  expect read_period(
    "from 2027-03-06 22:00 until 2027-03-06 {each("22:00", "21:59")}"
  ) fails InvalidPeriod.backward
  expect read_period("daily from 05:45 until 05:45") fails InvalidPeriod.equal_times
}

test "a period's times have to exist" {
  expect read_period(
    each("until 2027-02-29 05:00", "from 2027-03-06 24:00", "from 6 March")
  ) fails InvalidPeriod.time
  expect read_period(
    "daily from {each("22:00 until 24:00", "5:45 until 06:00")}"
  ) fails InvalidPeriod.time_of_day
}

test "a period in any other form is refused" {
  text = each(
    "",
    "until 14:00",
    "until 2027-03-06",
    "Until 2027-03-06 14:00",
    " until 2027-03-06 14:00",
    "until  2027-03-06 14:00",
    "until 2027-03-06 14:00 ",
    "from 2027-03-06 22:00 until 23:00",
    "from 2027-03-06 22:00 to 2027-03-07 05:00",
    "until 2027-03-07 05:00 from 2027-03-06 22:00",
    "from 23:30 until 05:45",
    "daily from 23:30",
    "daily until 05:45",
  )
  expect read_period(text) fails InvalidPeriod.form
}
