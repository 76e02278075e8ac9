// The words that a station file's statements begin with.
import ./mistakes { Mistake }

pub table Keyword | example: Str {
  station         | "Riverside"
  sketch          | "Main hall"
  sides           | "west east"
  entrance        | "High Street"
  platform        | "Platform 1"
  width           | "G1 90cm"
  slope           | "R1 1:12"
}

pub fn Keyword.misused(self, row: Size) -> Mistake {
  Mistake.in_row(row, "expected a line such as: {@name} {@example}")
}

pub fn not_a_statement() -> Text {
  keywords = Keyword.all.map(keyword => keyword.name).join(", ")
  "a line either begins with one of {keywords}, or is a row with \": \" before its drawing"
}
