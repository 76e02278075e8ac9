// The examples in README.md run as they're shown.
import server/scenarios { run_command, write_file }
import ../main { harbour, with_tool }

const readme: Str = embed "../../README.md"
const riverside: Str = embed "../../examples/riverside.station"
const works: Str = embed "../../examples/works.outages"

test "the sketch that's shown is the one in examples/" {
  expect readme.contains("```text\n{riverside}```")
}

test "each command prints what's shown below it" with scenarios {
  examples = readme.split_text("```console\n$ tmp/main ").list()[1..]
  expect not examples.is_empty() and examples.size == readme.count("```console")
  with_tool(() => {
    write_file("examples/riverside.station", riverside)
    write_file("examples/harbour-road.station", harbour)
    write_file("examples/works.outages", works)
    for example in examples {
      (arguments, shown) = example.cut_text("```").0.cut('\n')
      expect run_command(arguments).stdout == shown
    }
  })
}
