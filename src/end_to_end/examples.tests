// The files in examples/ give the output that README.md shows.
import server/scenarios
import ./helpers { example_checks, run_nbi }

const readme: Str = embed "../../README.md"
const bridges: Str = embed "../../examples/bridges.txt"
const faults: Str = embed "../../examples/faults.txt"
const example_layout: Str = embed "../../examples/layout.csv"

// True if README.md has an indented block with just these lines.
fn is_shown(lines: [Text]) -> Bool {
  readme.contains("\n\n{lines.map(line => "    {line}\n").join("")}\n")
}

fn is_shown_whole(text: Str) -> Bool { is_shown(text.lines().map(line => "{line}")) }

test "README.md shows the CSV and the report for the example's bridges" with scenarios {
  ran = run_nbi(bridges)
  expect ran.exit_code == 1 and is_shown_whole(ran.stderr)

  kept = [1, 3, 54, 61, 72, 76, 125]  // the columns in README.md's `cut`
  expect readme.contains("cut -d, -f{kept.map(column => "{column}").join(",")} bridges.csv")
  expect is_shown(ran.stdout.lines().map(row => {
    cells = row.split(',').list()
    kept.map(column => cells[column - 1]).join(",")
  }))
}

test "the example's layout finds the same suspect record as the built-in one" with scenarios {
  ran = run_nbi(bridges, example_layout)
  expect ran.stdout.contains("\n2,000000000000102,1,19,7.3,6,N,N,N,deck;culvert\n")
  expect ran.stderr.ends_with("4 lines read: 3 converted (1 suspect), 1 malformed\n")
}

test "README.md shows the example's checks, and the faults that only they catch" with scenarios {
  expect is_shown_whole(example_checks) and run_nbi(faults).exit_code == 0
  ran = run_nbi(faults, checks: example_checks)
  expect ran.exit_code == 1 and is_shown_whole(ran.stderr)
}
