// The command line of reqcost.
import cli
import io
import sockets
import tasks
import ./access_log { AccessFormat, MissingFields }
import ./cautions { Cautions }
import ./gaps
import ./inputs
import ./layouts { LayoutError }
import ./model { Model }
import ./observations { Observations }
import ./prediction { Mix, Rate, predict }
import ./recorder
import ./report
import ./samples { Pid }
import ./windows { JoinSize }

// Works out the processor cost of each kind of request that a server handles.
type Command =
  | record(pids: Pids, Record)  // print samples of these processes and their descendants
  | fit(recording: cli.File, log: cli.FileOrDash, Fit)  // fit costs to a log of KIND START END

type Pids = List<Pid> where it.size > 0
type Interval = Duration where it >= 10ms, "has to be at least 10ms, which /proc counts in"
type Length = Duration where it > 0s, "has to be more than 0s"
type Rates = List<ProposedRate> where mix_of(it).size == it.size, "names a kind twice"

data ProposedRate { kind: Text, rate: Rate }

ProposedRate is Shown {
  fn text(self) -> Text { "{@kind}={@rate}" }
}

ProposedRate is FromText {
  misfit = "has to be KIND=RATE, with 0 to 1e12 requests a second"

  // A kind may have an equals sign of its own, as a URL does.
  fn read(text: Str) -> ProposedRate? {
    (kind, some(number)) = text.cut_last('=') else return none
    if kind.is_empty() { return none }
    ProposedRate { kind, rate: try Rate.of(try number.to_float()) }
  }
}

fn mix_of(rates: [ProposedRate]) -> Mix { Map.of(rates, given => (given.kind, given.rate)) }

data Record {
  interval: Interval = 1s,  // the length of a window
  length: Length?,          // how long to record (until Ctrl-C by default)
}

data Fit {
  // predict the load with this many requests a second of this kind
  mix: Rates,
  max_silence: Length?,  // a longer silence is a gap (by default, judged from the log's rate)
  format: Text?,         // the log is nginx's, with this log_format
  kinds: cli.File?,      // name the kinds by these rules, each KIND [METHOD] PATTERN
  join: JoinSize = 1,    // make longer windows, by joining the recorded ones N at a time
}

Command is cli.Cli
Record is cli.Cli { interval as "--every TIME", length as "--for TIME" }

Fit is cli.Cli {
  mix as "--mix KIND=RATE",
  max_silence as "--max-silence TIME",
  format as "--format TEXT",
  kinds as "--kinds FILE",
  join as "--join N"
}

// A signal is the usual way to end a recording, so it isn't a failure, whatever it interrupts.
fn record(pids: Pids, options: Record) {
  sockets.receive_signals(
    [:int, :term],
    signals => tasks.cancel_when(
      () => recorder.record(pids, options.interval, options.length),
      () => { _ = signals.next() },
    ),
  ) catch io.Error { reason: :canceled, .. } {}
}

fn fit(recording: Path, log_path: Path?, options: Fit) {
  // The fit is made from observations that were taken after the log's gaps were excluded.
  claim before Observations.new(windows, requests) {
    any gaps.find(searched, span, _) returned found {
      identical(searched, requests)
        and span == windows.span()
        and every gap in found { windows.excludes(gap) }
    }
  }

  claim before Model.new(fitted) {
    last Observations.new returned observed and identical(observed, fitted)
  }

  format = options.format.map(text => AccessFormat(text))
  rules = options.kinds.map(file => inputs.read_rules(file.path()))
  var timeline = inputs.read_timeline(recording, options.join)
  log = inputs.read_log(log_path, format, rules)
  max_silence = options.max_silence else gaps.default_max_silence(log, timeline.span())
  timeline.exclude_all(gaps.find(log, timeline.span(), max_silence), :log_gap)

  // This is printed first because, if too few windows are left, it says where they went.
  io.write_stdout(report.window_summary(timeline, log, max_silence))

  seen = Observations(timeline, log)
  model = Model(seen)
  io.write_stdout(report.costs(model, seen, Cautions(model, seen, timeline, log)))
  if not options.mix.is_empty() {
    io.write_stdout(report.proposal(predict(model, mix_of(options.mix)), seen))
  }
}

fn run(command: Command) {
  match command {
    :record(pids, options) => record(pids, options)
    :fit(recording, log, options) => fit(recording.path(), log.path(), options)
  }
}

fn main() -> u8 {
  command = cli.read<Command>("reqcost") catch e { return cli.report(e) }
  run(command) catch e {
    return match e {
      LayoutError(_) | MissingFields(_) => cli.report(cli.invalid("reqcost", "--format {e}"))
      else => io.report(1, "reqcost: {e}")
    }
  }

  0
}
