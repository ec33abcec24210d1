// The commands in README.md, in order, print what it shows.
import server/scenarios
import ./helpers { in_example, output_of }

const readme: Str = embed "../../README.md"

data Sample { arguments: Text, output: Text }

// A sample's output runs to the next prompt, or to the end of its indented block.
fn samples() -> List<Sample> {
  var found = List<Sample>()
  for part in readme.split_text("    $ ./renewals ").list()[1..] {
    lines = part.lines()
    var output = ""
    for line in lines[1..] {
      if not line.is_empty() and not line.starts_with("    ") { break }
      output.add("{line.trim_prefix("    ")}\n")
    }

    found.push(Sample { arguments: lines[0], output: output.trim_end() })
  }

  found
}

test "the walk-through runs as shown" with scenarios {
  in_example(() => {
    expect not samples().is_empty()
    for sample in samples() {
      printed = output_of(sample.arguments)
      if sample.output.strip_suffix("...") is some(start) {
        expect printed.starts_with(start)
      } else {
        expect printed == sample.output
      }
    }
  })
}
