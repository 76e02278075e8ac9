// Widths and slopes, written the same way in a station file and on the command line. Each has just
// one form, so that millimeters or a percentage can't be taken for something roomier or gentler.

pub data Width { cm: Int } where cm > 0

pub Width is Shown {
  fn text(self) -> Text { "{@cm}cm" }
}

pub Width is FromText {
  misfit = "must be a width such as 75cm"

  fn read(text: Str) -> Width? {
    Width { cm: try positive_number(try text.strip_suffix("cm")) }
  }
}

// A rise of 1 over a distance of `run`, so a smaller number is steeper.
pub data Slope { run: Int }

pub Slope is Shown {
  fn text(self) -> Text { "1:{@run}" }
}

pub Slope is FromText {
  misfit = "must be a slope such as 1:12"

  fn read(text: Str) -> Slope? {
    Slope { run: try positive_number(try text.strip_prefix("1:")) }
  }
}

fn positive_number(digits: Str) -> Int? {
  number = try Int.of(try digits.parse_digits(10))
  if number > 0 { number } else { none }
}

expect Width.read("75cm") == Width { cm: 75 } and Slope.read("1:12") == Slope { run: 12 }

test "any other form is refused" {
  expect Width.read(each("75", "750mm", "cm", "0cm", "-5cm", "7.5cm", "99999999999999999999cm"))
    is none
  expect Slope.read(each("12", "8%", "1:0", "2:12", "1:")) is none
}
