// Tests `--mix`. Mixes of kinds that share a row are in pairs.tests and sums.tests.
import random
import server/scenarios { run_command, write_file }
import ../main { contents, expect_report, refusal, with_recording }
import ./shops/mixes { monitored_shop }
import ./shops/pharmacy as pharmacy_shop { pharmacy, pharmacy_report }

fn proposal_lines(options: Str) -> List<Text> {
  output = run_command("fit samples log {options}").stdout
  output.trim_prefix(pharmacy_report).trim().lines().map(line => copy line)
}

test "predicts the load of a proposed mix" with scenarios {
  with_recording(pharmacy(), () => {
    expect proposal_lines("--mix search=500 --mix invoice=5 --mix basket=20 --mix stock=40") == [
      "Proposed requests per second: invoice 5.00, basket 20.0, stock 40.0, search 500",
      "Predicted load: 1.45 cores (95% interval 1.45 to 1.45)",
      "",
      "* The busiest window had 1.09 cores, and costs may differ above that.",
    ]
    expect proposal_lines("--mix search=0 --mix invoice=0 --mix basket=20 --mix stock=0")[1]
      == "Predicted load: 0.0500 to 0.250 cores"
  })
}

fn expect_mix_can_name(name: Str) {
  with_recording(pharmacy(), () => {
    write_file("log", contents("log").replace("search", name))
    outcome = run_command("fit samples log --mix={name}=100")
    expect outcome.stderr == "" and outcome.stdout.contains("Predicted load: 0.748 cores")
  })
}

test "a mix can name a kind that has an equals sign" with scenarios {
  expect_mix_can_name("/index.php?page=search")
}

test "a mix can name any kind that a log can" (seed: u32) with scenarios {
  var rng = random.new(seed), name = ""
  letters = "aZ1é=,:;/?&%+-.@()[]".char_list()
  for _ in 0..=rng.below(8) { name.push_char(letters[rng.below(letters.size)]) }
  expect_mix_can_name(name)
}

test "refuses a mix that it can't predict" with scenarios {
  with_recording(pharmacy(), () => {
    expect refusal("fit samples log --mix refund=1")
      == "can't predict a load for refund, since no usable window has any"
    for mix in [
      "search",
      "=1",
      "search=-1",
      "search=nan",
      "search=1e300",
      "search=1 --mix search=2",
    ] {
      expect run_command("fit samples log --mix {mix}").exit_code == 2
    }
  })
}

test "a steady kind shares the idle row, so a mix that changes it gets a range" with scenarios {
  expect_report(monitored_shop, "--mix health=2", report: """
    Windows: 40 sampled, 40 used, 0 excluded
    Measured load: 0.170 cores. The requests explain 100.0% of its variance.

    kind             per second  ms each  95% interval   cores      95% interval
    invoice                1.00     80.0  80.0 to 80.0  0.0800  0.0800 to 0.0800
    (idle) + health                                     0.0600  0.0600 to 0.0600
    search                 3.00     10.0  10.0 to 10.0  0.0300  0.0300 to 0.0300

    * (idle) + health: requests at a steady rate can't be told from the idle load.

    Proposed requests per second: invoice 1.00, health 2.00, search 3.00
    Predicted load: 0.170 to 0.230 cores

    * The mix separates things that were only measured together, so this is a range.
    """)
}
