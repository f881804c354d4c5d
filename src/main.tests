// Helpers that run the real main on a simulated machine. The tests are in end_to_end/, in a file
// for each subject.
//
// To test `fit`, describe a Recording, and pass it to `expect_report` or `report_on`. If the test
// needs another form of log, more files or a command that fails, use `with_recording`.
import server/scenarios { CommandResult, run_command }
import ./end_to_end/recordings { Recording, plain_line_of }
import ./spans { Span }

// Runs a scene on a machine that has reqcost and these files.
pub fn with_files(files: [(Str, [u8])], scene: fn()) {
  scenarios.run(main, autostart: false, files: files, scene)
}

// Runs a scene on a machine that has the recording in `samples`, and its requests in `log`.
pub fn with_recording(
  recording: Recording,
  line_of: fn(Str, Span) -> Text = plain_line_of,
  scene: fn(),
) {
  log = recording.log_lines(line_of).join("\n")
  with_files([("samples", recording.samples_text()), ("log", log)], scene)
}

// Returns what `fit` prints for a plain log. It has to succeed, with no message.
pub fn report_on(recording: Recording, options: Str = "") -> Text {
  var outcome = CommandResult {}
  with_recording(recording, () => { outcome = run_command("fit samples log {options}") })
  expect outcome.exit_code == 0 and outcome.stderr == ""
  outcome.stdout
}

pub fn expect_report(recording: Recording, options: Str = "", report: Str) {
  expect report_on(recording, options) == "{report}\n"
}

pub fn contents(name: Str) -> Text { scenarios.read_file(name) else panic("the file exists") }

// Returns the message of a command that can't do its work.
pub fn refusal(arguments: Str, input: Str = "") -> Text {
  outcome = run_command(arguments, input: input)
  expect outcome.exit_code == 1
  outcome.stderr.trim_prefix("reqcost: ").trim()
}
