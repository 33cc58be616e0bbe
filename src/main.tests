// Runs the real main on a simulated network and clock, and tests its command line. The tests in
// talk.tests, operating.tests and crowd.tests start their servers from here too.
import server/scenarios { run_command, start, start_command, wait }
import ./panel {
  Writable, ask, expect_illegal_value, holding, input, press_stop, send, stop_frame, stop_request,
  write,
}
import ./wire { hex }

with scenarios

// ## Starting a server

// These leave out `--min-dosing`, which decides whether a stop works, so that each test shows it.
const usual_limits = "--min-target 14 --max-target 18 --max-dosing 1200"

// The options of a test that gives none.
const usual_options = "--min-dosing 50 --start-target 16 --start-dosing 450"

fn command_line(options: Str, limits: Str = usual_limits) -> Text {
  "--listen 127.0.0.1:8090 {limits} {options}"
}

// Runs `scenario` once a server is listening.
pub fn with_server(
  options: Str = usual_options,
  limits: Str = usual_limits,
  max_connections: Int? = none,
  scenario: fn(),
) {
  line = command_line(options, limits)
  settings = line.words().list()
  if max_connections is none {
    scenarios.run(main, settings: settings, scenario)
  } else {
    scenarios.run(() => main_with(max_connections), settings: settings, scenario)
  }
}

fn main_with(max_connections: Int?) -> u8 {
  run(max_connections) catch _ { panic("the options are good") }
  0
}

// ## Options

test "the setpoints start at the configured values, or else at their lowest" {
  with_server("--min-dosing 50 --start-target 16 --start-dosing 450", () => {
    expect holding("first") == [160_000, 450_000, 0, 0]
    start(command_line("--min-dosing 50").words().map(word => Text(word)))
    expect holding("second") == [140_000, 50_000, 0, 0]
  })
}

test "a setpoint whose lowest is also its highest can only have that value" {
  limits = "--min-target 16 --max-target 16 --min-dosing 450 --max-dosing 450"
  with_server(options: "", limits, () => {
    expect holding() == [160_000, 450_000, 0, 0]
    for target in [159_999, 160_001] { expect_illegal_value(:target, [target, 450_000]) }
    for rate in [449_999, 450_001] { expect_illegal_value(:target, [160_000, rate]) }
    write(:target, [160_000, 450_000])
  })
}

// An option's text, and the count that it stands for.
data Setting { text: Str, count: Int }

// These are in order, and have each end of the range, the last decimal place and a word's edge.
const targets = [
  Setting { text: "0", count: 0 },
  Setting { text: "0.0001", count: 1 },
  Setting { text: "6.5536", count: 65_536 },
  Setting { text: "16.5", count: 165_000 },
  Setting { text: "100", count: 1_000_000 },
]

const rates = [
  Setting { text: "0", count: 0 },
  Setting { text: "0.001", count: 1 },
  Setting { text: "65.535", count: 65_535 },
  Setting { text: "2147483.648", count: 1 << 31 },
  Setting { text: "4294967.295", count: (1 << 32) - 1 },
]

// Expects this setpoint to take the counts at its limits, and none just past them.
fn expect_limits(setpoint: Writable, lowest: Int, highest: Int) {
  if lowest > 0 { expect_illegal_value(setpoint, [lowest - 1]) }
  write(setpoint, [lowest])
  write(setpoint, [highest])
  if highest < 0xffff_ffff { expect_illegal_value(setpoint, [highest + 1]) }
}

test "the limits and starting values are the options' to the last decimal place" {
  low = each(0..targets.size)
  high = each(low..targets.size)
  first = each(low, high)
  limits = "--min-target {targets[low].text} --max-target {targets[high].text}"
    + " --min-dosing {rates[low].text} --max-dosing {rates[high].text}"
  options = "--start-target {targets[first].text} --start-dosing {rates[first].text}"
  with_server(options, limits, () => {
    expect holding() == [targets[first].count, rates[first].count, 0, 0]
    expect_limits(:target, targets[low].count, targets[high].count)
    expect_limits(:rate, rates[low].count, rates[high].count)
  })
}

test "the flow starts at 0, and may go up to the last --max-flow, or else to 100000" {
  (option, highest) = each(
    ("", 100_000),
    ("--max-flow 0", 0),
    ("--max-flow 65536.00", 65_536),
    ("--max-flow 4294967295", (1 << 32) - 1),
    ("--max-flow 5 --max-flow 7", 7),
  )
  with_server("--min-dosing 50 {option}", () => {
    expect holding() == [140_000, 50_000, 0, 0]
    expect_limits(:flow, 0, highest)
    expect holding() == [140_000, 50_000, highest, 0]
  })
}

test "--fixed-moisture holds the reading still" {
  (text, count) = each(("11", 110_000), ("12.345600", 123_456), ("13", 130_000))
  with_server("--min-dosing 50 --fixed-moisture {text}", () => {
    for pause in [0s, 5s, 7m] {
      wait(pause)
      expect input()[0] == count
    }
  })
}

test "the server doesn't start with options that are missing or can't be met" {
  limits = "{usual_limits} --min-dosing 50"
  scenarios.run(main, autostart: false, () => {
    for (arguments, culprit) in [
      ("--min-target 14 --max-target 18 --min-dosing 50", "--max-dosing"),
      ("--min-target 19 --max-target 18 --min-dosing 50 --max-dosing 60", "--min-target"),
      ("--min-target 14 --max-target 18 --min-dosing 61 --max-dosing 60", "--min-dosing"),
      ("--min-target 14 --max-target 101 --min-dosing 50 --max-dosing 60", "--max-target"),
      ("--min-target 14 --max-target 18 --min-dosing -1 --max-dosing 60", "--min-dosing"),
      ("--min-target 14 --max-target 18 --min-dosing 0 --max-dosing 4294967.296", "--max-dosing"),
      ("{limits} --start-target 16.00001", "--start-target"),
      ("{limits} --start-target 13.9999", "--start-target"),
      ("{limits} --start-target 18.0001", "--start-target"),
      ("{limits} --start-dosing 49.999", "--start-dosing"),
      ("{limits} --start-dosing 1200.001", "--start-dosing"),
      ("--min-target 14.0001 --max-target 14 --min-dosing 50 --max-dosing 60", "--min-target"),
      ("--min-target 14 --max-target 18 --min-dosing 60.001 --max-dosing 60", "--min-dosing"),
      ("--min-target 14 --max-target 18 --min-dosing 50 --max-dosing 60.0005", "--max-dosing"),
      ("{limits} --max-flow -1", "--max-flow"),
      ("{limits} --max-flow 4294967296", "--max-flow"),
      ("{limits} --max-flow 100.5", "--max-flow"),
      ("{limits} --fixed-moisture 10.9999", "--fixed-moisture"),
      ("{limits} --fixed-moisture 13.0001", "--fixed-moisture"),
      ("{limits} --fixed-moisture 12.00001", "--fixed-moisture"),
    ] {
      outcome = run_command(command_line(arguments, limits: ""))
      expect outcome.exit_code == 2
      expect outcome.stderr.contains(culprit)
    }
  })
}

// ## The warning

const warning = "warning: the stop button won't work, because --min-dosing is above 0\n"

// Like `with_server`, but watches what the server prints. `scenario` is passed what went to
// standard error at the start, and the server may print no more.
fn with_server_output(options: Str, scenario: fn(Str)) {
  scenarios.run(main, autostart: false, () => {
    server = start_command(command_line(options))
    wait(1s)
    errors = server.stderr()
    scenario(errors)
    expect server.stderr() == errors
    expect server.stdout() == "listening on 127.0.0.1:8090\n"
  })
}

test "with --min-dosing above 0, the server warns once that the button won't work" {
  with_server_output(each("--min-dosing 50", "--min-dosing 0.001"), errors => {
    expect errors == warning
    write(:target, [160_000, 450_000, 10_000])
    expect ask("panel", stop_request) == hex("86 03")
    expect holding() == [160_000, 450_000, 10_000, 0]
  })
}

test "a starting rate above 0 gets no warning" {
  with_server_output("--min-dosing 0 --start-dosing 450", errors => {
    expect errors == ""
    write(:target, [160_000, 450_000, 10_000])
    press_stop()
  })
}

test "the warning and the button go by the last --min-dosing" {
  with_server_output("--min-dosing 50 --min-dosing 0 --fixed-moisture 12", errors => {
    expect errors == ""
    press_stop()
  })
}

// A dosing rate that `usual_limits` allow, in counts.
type RateCount = Int where 0 <= it <= 1_200_000

fn liters(count: RateCount) -> Text { "{count / 1000}.{(count % 1000).zero_pad(3)}" }

test "either a stop works, or the server warned that it wouldn't" (
  one: RateCount,
  another: RateCount,
  is_automatic: Bool,
) {
  options = "--min-dosing {liters(min(one, another))} --start-dosing {liters(max(one, another))}"
  with_server_output(options, errors => {
    if is_automatic { write(:flow, [10_000, 1]) }
    has_stopped = send("panel", stop_frame) == stop_frame and holding()[1] == 0
    expect errors == if has_stopped { "" } else { warning }
  })
}

test "a server that doesn't start gives no warning" {
  with_server(() => {
    refused = run_command(command_line("--min-dosing 50 --start-dosing 10"))
    expect refused.exit_code == 2
    expect refused.stderr.contains("--start-target or --start-dosing is outside its limits")
    expect not refused.stderr.contains("warning")

    second_copy = run_command(command_line("--min-dosing 50"))
    expect second_copy.exit_code == 1 and not second_copy.stderr.contains("warning")
  })
}
