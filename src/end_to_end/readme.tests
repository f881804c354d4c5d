// Keeps the example at the top of README.md true.
import server/scenarios { run_command }
import ../main { with_files }

const readme: Str = embed "../../README.md"
const samples: [u8] = embed "../../example/samples.jsonl"
const log: [u8] = embed "../../example/requests.log"

test "the first example in README.md prints the report that's shown" with scenarios {
  command = "fit example/samples.jsonl example/requests.log --mix search=30"
  expect readme.contains("    out/reqcost {command}\n")
  with_files([("example/samples.jsonl", samples), ("example/requests.log", log)], () => {
    outcome = run_command(command)
    shown = outcome.stdout.lines().map(line => "    {line}\n").join("").replace("    \n", "\n")
    expect outcome.exit_code == 0 and readme.contains("It prints this report:\n\n{shown}\nHere is")
  })
}
