// These tests run the real main on a simulated network and clock.
import fake_net
import net
import tasks
import server/scenarios {
  Reply, checkpoint, close, day, run_command, send_sigterm, start, start_command, wait, write_bytes,
}
import ./panel {
  after_write, ask, before_write, expect_illegal_value, framed, holding, input, is_closed, let_go,
  press_stop, send, stop_frame, stop_request, write, write_confirmed, write_frame, write_request,
  Writable,
}
import ./wire { hex }

with scenarios

// ## Starting a server

// These leave out `--min-dosing`, which decides whether a stop works, so that each test shows it.
const usual_limits = "--min-target 14 --max-target 18 --max-dosing 1200"

// The options of a test that gives none.
const usual_options = "--min-dosing 50 --start-target 16 --start-dosing 450"

fn command_line(options: Str, limits: Str = usual_limits) -> Text {
  "--listen 127.0.0.1:8090 {limits} {options}"
}

// Runs `scenario` once a server is listening.
fn with_server(
  options: Str = usual_options,
  limits: Str = usual_limits,
  max_connections: Int? = none,
  scenario: fn(),
) {
  line = command_line(options, limits)
  settings = line.words().list()
  if max_connections is none {
    scenarios.run(main, settings: settings, scenario)
  } else {
    scenarios.run(() => main_with(max_connections), settings: settings, scenario)
  }
}

fn main_with(max_connections: Int?) -> u8 {
  serve(max_connections) catch _ { panic("the options are good") }
  0
}

// ## Frames

test "a reply has its request's transaction ID and unit ID" {
  with_server(() => {
    expect send("panel", hex("abcd 0000 0002 11 07")) == hex("abcd 0000 0003 11 87 01")
    expect send("panel", hex("0000 0000 0002 00 07")) == hex("0000 0000 0003 00 87 01")
    expect send("panel", hex("ffff 0000 0002 ff 07")) == hex("ffff 0000 0003 ff 87 01")
  })
}

test "a first frame is answered even if it begins as another protocol's does" {
  with_server(() => {
    transaction = each("1603", "0001", "0003", "4745")  // TLS, STUN, TURN and the "GE" of GET
    expect send("panel", hex("{transaction} 0000 0006 01 01 0000 0001"))
      == hex("{transaction} 0000 0003 01 81 01")
  })
}

test "a frame may arrive in pieces" {
  with_server(() => {
    request = hex("0001 0000 0006 01 01 0000 0001")
    split = each(1..12)
    expect send("panel", request[..split]) == []
    expect send("panel", request[split..]) == hex("0001 0000 0003 01 81 01")
  })
}

test "frames that arrive together are answered in order" {
  with_server(() => {
    expect send("panel", hex("0001 0000 0002 01 07  0002 0000 0002 01 11"))
      == hex("0001 0000 0003 01 87 01  0002 0000 0003 01 91 01")
  })
}

test "the longest frame is answered" {
  with_server(() => {
    expect send("panel", hex("0001 0000 0106 01 41") + List.filled(260, u8(0)))
      == hex("0001 0000 0003 01 c1 01")
  })
}

test "a header that isn't Modbus closes the connection, once the frames before it are answered" {
  with_server(() => {
    header =
      each("0002 0001 0002 01", "0002 0000 0000 01", "0002 0000 0001 01", "0002 0000 0107 01")
    frame = "0001 0000 0002 01 07"
    reply = write_bytes("panel", hex("{frame} {header} {frame}"), 1s)
    expect reply.bytes() == hex("0001 0000 0003 01 87 01")
    expect reply.is_closed()
  })
}

test "a web browser gets no reply" {
  with_server(() => {
    reply =
      write_bytes("browser", "POST / HTTP/1.1\r\n\r\n".bytes + hex("0001 0000 0002 01 07"), 1s)
    expect reply.bytes() == []
    expect reply.is_closed()
  })
}

// ## Registers

test "the moisture changes as time passes" {
  with_server(() => {
    earlier = input()[0]
    wait(5s)
    later = input()[0]
    expect earlier != later
    for moisture in [earlier, later] { expect 110_000 <= moisture <= 130_000 }
  })
}

test "a write is seen by other panels, until the server restarts" {
  with_server(() => {
    expect send("writer", write_frame) == write_confirmed
    expect holding("reader") == after_write
    start([])
    expect holding("later") == before_write
  })
}

test "a target over 100% is refused, and the server carries on" {
  with_server(() => {
    expect_illegal_value(:target, [0xffff_ffff])
    expect holding() == before_write
  })
}

test "the configured limits apply, and a refusal leaves the connection open" {
  with_server(() => {
    for target in [139_999, 180_001] { expect_illegal_value(:target, [target]) }
    for rate in [49_999, 1_200_001] { expect_illegal_value(:rate, [rate]) }
    write(:target, [140_000, 1_200_000])
    write(:target, [180_000, 50_000])
  })
}

test "a write that only partly arrives changes nothing" {
  with_server(() => {
    expect send("writer", write_frame[..write_frame.size - 2]) == []
    expect holding("reader") == before_write
    close("writer")
    expect holding("reader") == before_write
  })
}

test "a header that isn't Modbus changes nothing, and nor does a write behind it" {
  with_server(() => {
    header = each("0001 0001 0002 01", "0001 0000 0001 01", "0001 0000 0107 01")
    expect write_bytes("stranger", hex(header) + write_frame, 1s).is_closed()
    expect holding("reader") == before_write
  })
}

// `simulate` runs each of these two many times, with the server's tasks in other orders.
test "while panels write, a reader sees all of one write and nothing of another" {
  with_server(() => {
    // These differ from each other in both words of the rate.
    written: List<List<Int>> = [[140_000, 0x0000_ffff, 0, 0], [180_000, 0x0001_0000, 0, 0]]
    _ = simulate(only: [], () => tasks.map_index(4, i => {
      if i < 2 {
        write(:target, written[i][..2], "panel-{i}")
      } else {
        seen = holding("panel-{i}")
        expect written.has(seen) or seen == before_write
      }
    }))

    expect written.has(holding("reader"))
  })
}

test "when two panels each write a different setpoint at once, both are kept" {
  with_server(() => {
    writes = [write_request(:target, [165_000]), write_request(:rate, [500_001])]
    _ = simulate(only: [], () => tasks.map_index(2, i => ask("panel-{i}", writes[i])))
    expect holding("reader") == [165_000, 500_001, 0, 0]
  })
}

// ## Automatic dosing

test "an operator commissions automatic dosing, with the moisture held still" {
  with_server("--min-dosing 100 --fixed-moisture 12", () => {
    // The need is shown in manual too.
    expect holding() == [140_000, 100_000, 0, 0]
    expect input() == [120_000, 0, 100_000, 0]
    write(:target, [160_000, 450_000, 10_000])
    expect input() == [120_000, 476_190, 450_000, 0]

    // In automatic, the rate follows it.
    expect ask("panel", "06 0006 0001") == hex("06 0006 0001")
    expect holding() == [160_000, 476_190, 10_000, 1]
    write(:target, [165_000])
    expect input() == [120_000, 538_922, 538_922, 1]

    // A refusal changes nothing.
    for (request, refusal) in [
      (write_request(:rate, [538_922]), "90 03"),
      (write_request(:target, [170_000, 500_000]), "90 03"),
      (write_request(:target, [170_000, 500_000, 12_000, 1]), "90 03"),
      (write_request(:flow, [100_001, 0]), "90 03"),
      (write_request(:flow, [12_000, 2]), "90 03"),
      ("06 0006 0100", "86 03"),
      ("06 0005 0000", "86 02"),
      ("06 0007 0000", "86 02"),
      ("10 0005 0002 04 2710 0000", "90 02"),
      ("03 0006 0002", "83 02"),
      ("04 0006 0001", "84 02"),
    ] {
      expect ask("panel", request) == hex(refusal)
      expect holding() == [165_000, 538_922, 10_000, 1]
    }

    // The rate is held within its limits.
    write(:flow, [30_000])
    expect input() == [120_000, 1_616_766, 1_200_000, 3]
    write(:flow, [0])
    expect input() == [120_000, 0, 100_000, 2]

    // The exact need is 314812.5 counts.
    write(:target, [148_032])
    write(:flow, [9_568])
    expect input() == [120_000, 314_813, 314_813, 1]

    // Going to manual keeps the rate, though the same request doubles the flow.
    write(:target, [165_000])
    write(:flow, [10_000])
    write(:flow, [20_000, 0])
    expect holding() == [165_000, 538_922, 20_000, 0]
    expect input() == [120_000, 1_077_844, 538_922, 0]

    // Whether a rate may be written goes by the mode after the write.
    expect ask("panel", write_request(:target, [170_000, 500_000, 10_000, 1])) == hex("90 03")
    write(:mode, [1])
    expect holding() == [165_000, 1_077_844, 20_000, 1]
    write(:target, [170_000, 500_000, 10_000, 0])
    expect input() == [120_000, 602_410, 500_000, 0]
  })
}

// The need for a flow of 10000 and a target of 16%, which comes to 250/21 counts for each count
// that the moisture is short.
fn usual_need(moisture: Int) -> Int { (500 * (160_000 - moisture) + 21) / 42 }

test "the rate follows the drifting moisture in automatic, and then stands still in manual" {
  with_server("--min-dosing 100", () => {
    write(:target, [160_000])
    write(:flow, [10_000, 1])
    var rates_seen = Set<Int>()
    for _ in 0..40 {
      wait(50s)
      values = input()
      need = usual_need(values[0])
      expect values[1..] == [need, need, 1]
      rates_seen.add(need)
    }

    expect rates_seen.size > 30

    // These three are answered at one instant, well after the last read.
    wait(20s)
    read_rate = framed("03 0002 0002")
    go_to_manual = hex("0002 0000 0006 01 06 0006 0000")
    replies = send("panel", concat([read_rate, go_to_manual, read_rate]))
    rate = Int(replies.be32(9) else panic("the first read got no rate"))
    rate_reply = framed("03 04 {rate.hex(8)}")
    expect replies == concat([rate_reply, go_to_manual, rate_reply])

    var needs_seen = Set<Int>()
    for _ in 0..10 {
      wait(50s)
      values = input()
      expect values[1..] == [usual_need(values[0]), rate, 0]
      needs_seen.add(values[1])
    }

    expect needs_seen.size > 5
  })
}

test "a restart begins in manual, with no flow" {
  with_server(() => {
    write(:flow, [10_000, 1])
    start([])
    expect holding("later") == [160_000, 450_000, 0, 0]
  })
}

test "while panels change the flow and the mode, each reply is of one instant" {
  with_server("--min-dosing 100 --fixed-moisture 12", () => {
    write(:target, [160_000])
    write(:flow, [10_000, 1])
    _ = simulate(only: [], () => tasks.map_index(4, i => {
      panel = "panel-{i}"
      match i {
        0 => write(:flow, [20_000], panel)
        1 => write(:mode, [0], panel)
        2 => {
          expect holding(panel) is [160_000, 476_190, 10_000, 0 | 1]
            | [160_000, 952_381, 20_000, 0 | 1]
            | [160_000, 476_190, 20_000, 0]
        }
        else => {
          expect input(panel) is [120_000, 476_190, 476_190, 0 | 1]
            | [120_000, 952_381, 952_381, 0 | 1]
            | [120_000, 952_381, 476_190, 0]
        }
      }
    }))

    expect holding() is [160_000, 476_190 | 952_381, 20_000, 0]
  })
}

// ## The stop button

test "an operator stops the water, and starts it again" {
  with_server("--min-dosing 0 --fixed-moisture 12", () => {
    // A stop in manual.
    write(:target, [160_000, 450_000, 10_000])
    press_stop()
    expect holding() == [160_000, 0, 10_000, 0]
    expect input() == [120_000, 476_190, 0, 0]
    expect ask("panel", "03 000a 0001") == hex("03 02 0000")

    // A stop in automatic, by function 16.
    write(:mode, [1])
    expect holding() == [160_000, 476_190, 10_000, 1]
    expect ask("panel", "10 000a 0001 02 0001") == hex("10 000a 0001")
    expect holding() == [160_000, 0, 10_000, 0]

    // The water stays off as the need changes.
    write(:flow, [20_000])
    write(:target, [165_000])
    expect input() == [120_000, 1_077_844, 0, 0]
    press_stop()
    expect input() == [120_000, 1_077_844, 0, 0]

    // Nothing latches, and letting go changes nothing.
    write(:mode, [1])
    let_go()
    expect holding() == [165_000, 1_077_844, 20_000, 1]

    // Nor does a refusal.
    for (request, refusal) in [
      ("06 000a 0002", "86 03"),
      ("06 000a 0100", "86 03"),
      ("06 0009 0001", "86 02"),
      ("06 000b 0001", "86 02"),
      ("10 000a 0002 04 0001 0000", "90 02"),
      ("03 0009 0002", "83 02"),
      ("03 0000 000b", "83 02"),
      ("04 000a 0001", "84 02"),
    ] {
      expect ask("panel", request) == hex(refusal)
      expect holding() == [165_000, 1_077_844, 20_000, 1]
    }

    // Another panel sees a stop, and starts the water before the button is let go.
    press_stop()
    expect input("other") == [120_000, 1_077_844, 0, 0]
    write(:rate, [300_000], "other")
    let_go()
    expect holding() == [165_000, 300_000, 20_000, 0]
  })
}

test "the water stays off after a stop, as the moisture drifts" {
  with_server("--min-dosing 0", () => {
    write(:target, [160_000])
    write(:flow, [10_000, 1])
    press_stop()
    var needs_seen = Set<Int>()
    for _ in 0..10 {
      wait(50s)
      values = input()
      expect values[1..] == [usual_need(values[0]), 0, 0]
      needs_seen.add(values[1])
    }

    expect needs_seen.size > 5
  })
}

test "a stop isn't undone by panels that write the flow, go to manual or let go at the same time" {
  with_server("--min-dosing 0 --fixed-moisture 12", () => {
    write(:target, [160_000])
    write(:flow, [10_000, 1])
    _ = simulate(only: [], () => tasks.map_index(4, i => {
      panel = "panel-{i}"
      match i {
        0 => {
          press_stop(panel)
          expect input(panel) is [120_000, 476_190 | 952_381, 0, 0]
        }
        1 => write(:flow, [20_000, 0], panel)
        2 => let_go(panel)
        else => {
          expect holding(panel) is [160_000, 476_190, 10_000, 1]
            | [160_000, 476_190, 20_000, 0]
            | [160_000, 0, 10_000 | 20_000, 0]
        }
      }
    }))

    expect holding() == [160_000, 0, 20_000, 0]
  })
}

test "with --min-dosing above 0, a stop is refused and the water keeps running" {
  with_server("--min-dosing 100 --fixed-moisture 12", () => {
    write(:target, [160_000])
    write(:flow, [10_000, 1])
    expect ask("panel", stop_request) == hex("86 03")
    let_go()
    expect holding() == [160_000, 476_190, 10_000, 1]
  })
}

// ## The warning

const warning = "warning: the stop button won't work, because --min-dosing is above 0\n"

// Like `with_server`, but watches what the server prints. `scenario` is passed what went to
// standard error at the start, and the server may print no more.
fn with_server_output(options: Str, scenario: fn(Str)) {
  scenarios.run(main, autostart: false, () => {
    server = start_command(command_line(options))
    wait(1s)
    errors = server.stderr()
    scenario(errors)
    expect server.stderr() == errors
    expect server.stdout() == "listening on 127.0.0.1:8090\n"
  })
}

test "with --min-dosing above 0, the server warns once that the button won't work" {
  with_server_output(each("--min-dosing 50", "--min-dosing 0.001"), errors => {
    expect errors == warning
    write(:target, [160_000, 450_000, 10_000])
    expect ask("panel", stop_request) == hex("86 03")
    expect holding() == [160_000, 450_000, 10_000, 0]
  })
}

test "a starting rate above 0 gets no warning" {
  with_server_output("--min-dosing 0 --start-dosing 450", errors => {
    expect errors == ""
    write(:target, [160_000, 450_000, 10_000])
    press_stop()
  })
}

// A dosing rate that `usual_limits` allow, in counts.
type RateCount = Int where 0 <= it <= 1_200_000

fn liters(count: RateCount) -> Text { "{count / 1000}.{(count % 1000).zero_pad(3)}" }

test "either a stop works, or the server warned that it wouldn't" (
  one: RateCount,
  another: RateCount,
  is_automatic: Bool,
) {
  options = "--min-dosing {liters(min(one, another))} --start-dosing {liters(max(one, another))}"
  with_server_output(options, errors => {
    if is_automatic { write(:flow, [10_000, 1]) }
    has_stopped = send("panel", stop_frame) == stop_frame and holding()[1] == 0
    expect errors == if has_stopped { "" } else { warning }
  })
}

test "a server that doesn't start gives no warning" {
  with_server(() => {
    refused = run_command(command_line("--min-dosing 50 --start-dosing 10"))
    expect refused.exit_code == 2
    expect refused.stderr.contains("--start-target or --start-dosing is outside its limits")
    expect not refused.stderr.contains("warning")

    second_copy = run_command(command_line("--min-dosing 50"))
    expect second_copy.exit_code == 1 and not second_copy.stderr.contains("warning")
  })
}

// ## A quiet button

test "a stop is confirmed after a long silence, even as a connection's first request" {
  with_server("--min-dosing 0 --fixed-moisture 12", () => {
    write(:target, [160_000, 450_000, 10_000])
    write(:mode, [1])
    expect holding() == [160_000, 476_190, 10_000, 1]
    expect not is_closed("unused")  // This opens it, and sends nothing.

    wait(each(11m, day * 30))
    press_stop(each("panel", "unused"))
    expect holding() == [160_000, 0, 10_000, 0]
  })
}

test "a stop that stalls after a long silence gets 10 seconds, and changes nothing" {
  with_server("--min-dosing 0 --fixed-moisture 12", () => {
    write(:target, [160_000, 450_000, 10_000])
    wait(11m)
    waiting = write_bytes("panel", stop_frame[..stop_frame.size - 1], 9900ms)
    expect not waiting.is_closed() and waiting.bytes() == []
    ending = write_bytes("panel", [], 200ms)
    expect ending.is_closed() and ending.bytes() == []
    expect holding("other") == [160_000, 450_000, 10_000, 0]
  })
}

// A panel acts after a silence of a second, doubled this many times. That's up to two years.
data QuietTurn { panel: PanelNumber, doublings: Doublings, act: QuietAct }

type PanelNumber = Int where 0 <= it < 3
type Doublings = Int where 0 <= it <= 26
type QuietAct = starts_water | stops_water | is_refused

test "while the server has room, no silence costs a panel its next request" (
  turns: [QuietTurn; 4],
) {
  with_server("--min-dosing 0", () => {
    for number in 0..3 { expect not is_closed("panel-{number}") }

    var rate = 0
    for turn in turns {
      wait(1s * (1 << turn.doublings), jumps: 2)
      panel = "panel-{turn.panel}"
      match turn.act {
        :starts_water => {
          rate = 450_000
          write(:rate, [rate], panel)
        }
        :stops_water => {
          rate = 0
          press_stop(panel)
        }
        :is_refused => { expect ask(panel, "07") == hex("87 01") }
      }

      expect holding(panel) == [140_000, rate, 0, 0]
    }
  })
}

// ## Options

test "the setpoints start at the configured values, or else at their lowest" {
  with_server("--min-dosing 50 --start-target 16 --start-dosing 450", () => {
    expect holding("first") == [160_000, 450_000, 0, 0]
    start(command_line("--min-dosing 50").words().map(word => Text(word)))
    expect holding("second") == [140_000, 50_000, 0, 0]
  })
}

test "a setpoint whose lowest is also its highest can only have that value" {
  limits = "--min-target 16 --max-target 16 --min-dosing 450 --max-dosing 450"
  with_server(options: "", limits, () => {
    expect holding() == [160_000, 450_000, 0, 0]
    for target in [159_999, 160_001] { expect_illegal_value(:target, [target, 450_000]) }
    for rate in [449_999, 450_001] { expect_illegal_value(:target, [160_000, rate]) }
    write(:target, [160_000, 450_000])
  })
}

// An option's text, and the count that it stands for.
data Setting { text: Str, count: Int }

// These are in order, and have each end of the range, the last decimal place and a word's edge.
const targets = [
  Setting { text: "0", count: 0 },
  Setting { text: "0.0001", count: 1 },
  Setting { text: "6.5536", count: 65_536 },
  Setting { text: "16.5", count: 165_000 },
  Setting { text: "100", count: 1_000_000 },
]

const rates = [
  Setting { text: "0", count: 0 },
  Setting { text: "0.001", count: 1 },
  Setting { text: "65.535", count: 65_535 },
  Setting { text: "2147483.648", count: 1 << 31 },
  Setting { text: "4294967.295", count: (1 << 32) - 1 },
]

// Expects this setpoint to take the counts at its limits, and none just past them.
fn expect_limits(setpoint: Writable, lowest: Int, highest: Int) {
  if lowest > 0 { expect_illegal_value(setpoint, [lowest - 1]) }
  write(setpoint, [lowest])
  write(setpoint, [highest])
  if highest < 0xffff_ffff { expect_illegal_value(setpoint, [highest + 1]) }
}

test "the limits and starting values are the options' to the last decimal place" {
  low = each(0..targets.size)
  high = each(low..targets.size)
  first = each(low, high)
  limits = "--min-target {targets[low].text} --max-target {targets[high].text}"
    + " --min-dosing {rates[low].text} --max-dosing {rates[high].text}"
  options = "--start-target {targets[first].text} --start-dosing {rates[first].text}"
  with_server(options, limits, () => {
    expect holding() == [targets[first].count, rates[first].count, 0, 0]
    expect_limits(:target, targets[low].count, targets[high].count)
    expect_limits(:rate, rates[low].count, rates[high].count)
  })
}

test "the flow starts at 0, and may go up to the last --max-flow, or else to 100000" {
  (option, highest) = each(
    ("", 100_000),
    ("--max-flow 0", 0),
    ("--max-flow 65536.00", 65_536),
    ("--max-flow 4294967295", (1 << 32) - 1),
    ("--max-flow 5 --max-flow 7", 7),
  )
  with_server("--min-dosing 50 {option}", () => {
    expect holding() == [140_000, 50_000, 0, 0]
    expect_limits(:flow, 0, highest)
    expect holding() == [140_000, 50_000, highest, 0]
  })
}

test "--fixed-moisture holds the reading still" {
  (text, count) = each(("11", 110_000), ("12.345600", 123_456), ("13", 130_000))
  with_server("--min-dosing 50 --fixed-moisture {text}", () => {
    for pause in [0s, 5s, 7m] {
      wait(pause)
      expect input()[0] == count
    }
  })
}

test "the server doesn't start with options that are missing or can't be met" {
  limits = "{usual_limits} --min-dosing 50"
  scenarios.run(main, autostart: false, () => {
    for (arguments, culprit) in [
      ("--min-target 14 --max-target 18 --min-dosing 50", "--max-dosing"),
      ("--min-target 19 --max-target 18 --min-dosing 50 --max-dosing 60", "--min-target"),
      ("--min-target 14 --max-target 18 --min-dosing 61 --max-dosing 60", "--min-dosing"),
      ("--min-target 14 --max-target 101 --min-dosing 50 --max-dosing 60", "--max-target"),
      ("--min-target 14 --max-target 18 --min-dosing -1 --max-dosing 60", "--min-dosing"),
      ("--min-target 14 --max-target 18 --min-dosing 0 --max-dosing 4294967.296", "--max-dosing"),
      ("{limits} --start-target 16.00001", "--start-target"),
      ("{limits} --start-target 13.9999", "--start-target"),
      ("{limits} --start-target 18.0001", "--start-target"),
      ("{limits} --start-dosing 49.999", "--start-dosing"),
      ("{limits} --start-dosing 1200.001", "--start-dosing"),
      ("--min-target 14.0001 --max-target 14 --min-dosing 50 --max-dosing 60", "--min-target"),
      ("--min-target 14 --max-target 18 --min-dosing 60.001 --max-dosing 60", "--min-dosing"),
      ("--min-target 14 --max-target 18 --min-dosing 50 --max-dosing 60.0005", "--max-dosing"),
      ("{limits} --max-flow -1", "--max-flow"),
      ("{limits} --max-flow 4294967296", "--max-flow"),
      ("{limits} --max-flow 100.5", "--max-flow"),
      ("{limits} --fixed-moisture 10.9999", "--fixed-moisture"),
      ("{limits} --fixed-moisture 13.0001", "--fixed-moisture"),
      ("{limits} --fixed-moisture 12.00001", "--fixed-moisture"),
    ] {
      outcome = run_command(command_line(arguments, limits: ""))
      expect outcome.exit_code == 2
      expect outcome.stderr.contains(culprit)
    }
  })
}

// ## Connections

test "a panel may be silent for minutes between requests, but not in the middle of one" {
  with_server(() => {
    request = hex("0001 0000 0002 01 07")
    expect send("quiet", request) != []
    expect send("stalled", request[..7]) == []

    wait(11s)
    expect is_closed("stalled")
    wait(9m)
    expect not is_closed("quiet")
    wait(1m)
    expect not is_closed("quiet")
  })
}

test "a panel that connects and never sends anything stays connected" {
  with_server(() => { expect not write_bytes("mute", [], 11m).is_closed() })
}

type Lead = nothing | an_answered_request | a_request_in_the_same_packet

test "a request that stalls at any byte gets 10 seconds, and changes nothing" {
  with_server(() => {
    part = write_frame[..each(1..write_frame.size)]
    (other, its_reply) = (hex("0002 0000 0002 01 07"), hex("0002 0000 0003 01 87 01"))
    match each(Lead.all) {
      :nothing => { expect send("stalled", part) == [] }
      :an_answered_request => {
        expect send("stalled", other) == its_reply
        expect send("stalled", part) == []
      }
      :a_request_in_the_same_packet => { expect send("stalled", other + part) == its_reply }
    }

    expect holding("reader") == before_write
    expect not write_bytes("stalled", [], 8500ms).is_closed()
    ending = write_bytes("stalled", [], 1500ms)
    expect ending.is_closed() and ending.bytes() == []
    expect holding("reader") == before_write
  })
}

// Sends a byte at a time, evenly over this long, until the server responds or closes the
// connection. Returns that response, and how long after the first byte it came.
fn trickle(connection: Str, bytes: [u8], over: Duration) -> (Reply, Duration) {
  began = Clock.monotonic()
  for byte in bytes {
    reply = write_bytes(connection, [byte], over / (bytes.size - 1))
    if reply.is_closed() or reply.bytes() != [] { return (reply, Clock.monotonic() - began) }
  }

  panic("the server ignored a whole request")
}

test "a request may trickle in for nearly 10 seconds, however long the connection has been open" {
  with_server(() => {
    for silence in [0s, 0s, 9m + 55s] {
      wait(silence)
      (reply, time) = trickle("slow", write_frame, over: 9500ms)
      expect reply.bytes() == write_confirmed and time >= 9500ms
    }

    expect holding("reader") == after_write
  })
}

test "a request that trickles in for longer is cut off at 10 seconds, and changes nothing" {
  with_server(() => {
    // At 12s, the header and the rest each take under 10 seconds. At 60s, the header doesn't.
    (reply, time) = trickle("slow", write_frame, over: each(10500ms, 12s, 60s))
    expect reply.is_closed() and reply.bytes() == []
    expect 10s <= time <= 10200ms
    expect holding("reader") == before_write
  })
}

test "a shutdown doesn't wait for an idle panel" {
  with_server(() => {
    expect send("panel", hex("0001 0000 0002 01 07")) != []
    since = checkpoint()
    send_sigterm()
    expect since.exit_codes() == [0]
    expect checkpoint().at - since.at < 1000
  })
}

// ## A panel that stops reading

// The simulated network holds this many reads, but it and the server don't hold all their replies.
const backlog_size = 8_000

// Runs `scenario` a second after a panel has sent a backlog of reads and then `write_frame`.
// That panel reads no reply unless `scenario` does.
fn with_deaf_panel(scenario: fn(net.Conn)) {
  var frames = List<u8>()
  read = hex("0000 0006 01 03 0000 0004")
  for transaction in 0..backlog_size {
    frames.put_be16(u16(transaction))
    frames.extend(read)
  }

  with_server(() => {
    deaf = net.connect("127.0.0.1", 8090) catch _ { panic("the server is listening") }
    expect Net.write(deaf, frames + write_frame) is :sent
    wait(1s)
    scenario(deaf)
  })
}

// The reply to a read in that backlog, which asks for just the target and the rate.
fn backlog_reply(values: [Int]) -> List<u8> { hex("03 08 {values[0].hex(8)} {values[1].hex(8)}") }

// Reads until the connection ends or is silent for a second. Returns the bytes, and which it was.
fn catch_up(panel: net.Conn) -> (List<u8>, Net.read) {
  var bytes = List<u8>()
  loop {
    outcome = tasks.limit_waits(1s, () => Net.read(panel, edit bytes, 1 << 16))
    if outcome is not :ok(_) { return (bytes, outcome) }
  }
}

test "a panel that stops reading holds up nobody else, and later gets every reply in order" {
  with_deaf_panel(deaf => {
    expect holding("other") == before_write
    write(:target, [140_000, 65_536], "other")
    wait(57s)
    meanwhile = holding("other")
    expect meanwhile == [140_000, 65_536, 0, 0]

    (replies, outcome) = catch_up(deaf)
    expect outcome is :timed_out
    expect replies.size == 17 * backlog_size + write_confirmed.size
    expect replies.ends_with(write_confirmed)
    expect holding("other") == after_write

    // The reads that were answered before the other panel's write have none of it.
    header = hex("0000 000b 01")
    var contents = List<List<u8>>()
    for transaction in 0..backlog_size {
      reply = replies[17 * transaction..][..17]
      expect reply.be16(0) == u16(transaction) and reply[2..7] == header
      contents.push(reply[7..])
    }

    contents.dedup()
    expect contents == [backlog_reply(before_write), backlog_reply(meanwhile)]
  })
}

test "a panel that reads nothing for a minute is cut off, and its waiting write is dropped" {
  with_deaf_panel(deaf => {
    wait(61s)
    expect catch_up(deaf).1 is :malformed  // That's how a reset shows.
    expect holding("other") == before_write
  })
}

test "a panel that stops reading delays a shutdown by no more than 4 seconds" {
  with_deaf_panel(_ => {
    since = checkpoint()
    send_sigterm()
    expect since.exit_codes() == [0]
    expect checkpoint().at - since.at <= 4000
  })
}

// ## A full server

const places = 6

// By default, a listener has other rules for each kind of address.
table Origin   | address: Str {
  this_machine | "127.0.0.1"
  private      | "192.168.0.7"
  public       | "8.8.8.8"
}

fn dial(origin: Origin = :this_machine) -> net.Conn {
  fake_net.at(origin.address)
  net.connect("127.0.0.1", 8090) catch _ { panic("the server is listening") }
}

// Sends bytes, and returns the first that come back within a second.
fn exchange(socket: net.Conn, bytes: [u8]) -> List<u8> {
  var reply = List<u8>()
  _ = Net.write(socket, bytes)
  _ = tasks.limit_waits(1s, () => Net.read(socket, edit reply, 1 << 16))
  reply
}

// A read of the dosing rate, and its reply before and after a stop.
const poll_frame = framed("03 0002 0002")
const water_on = framed("03 04 {450_000.hex(8)}")
const water_off = framed("03 04 0000 0000")

// The simulated network holds the replies to about 2,600 of these reads.
fn long_reads(count: Size) -> List<u8> { List.filled(count, framed("04 0000 0008")).join([]) }

data Guest { origin: Origin, habit: Habit }

// One that falls silent reads none of its replies.
type Habit = polls | polls_across_packets | falls_silent(Backlog, LastWords)
type LastWords = nothing | half_a_request | a_bad_header | a_half_close

table Backlog   | reads: Size {
  empty         | 0
  one_read      | 1
  just_too_long | 3_000
  far_too_long  | 8_000
}

fn Guest.arrive(self) -> net.Conn {
  socket = dial(@origin)
  match @habit {
    :polls => {}
    :polls_across_packets => { expect Net.write(socket, poll_frame[..5]) is :sent }
    :falls_silent(backlog, last_words) => {
      ending = match last_words {
        :nothing | :a_half_close => hex("")
        :half_a_request => hex("0001 0000 0006 01 06")
        :a_bad_header => hex("0001 0001 0006 01")
      }

      expect Net.write(socket, long_reads(backlog.reads) + ending) is :sent
      if last_words is :a_half_close { Net.shutdown(socket) }
    }
  }

  socket
}

// Has each guest that polls do so once, and expects this reply.
fn poll_all(guests: [Guest], sockets: [net.Conn], reply: [u8]) {
  for i, guest in guests {
    bytes = match guest.habit {
      :polls => copy poll_frame
      :polls_across_packets => concat([poll_frame[5..], poll_frame[..5]])
      :falls_silent(_, _) => continue
    }

    expect exchange(sockets[i], bytes) == reply
  }
}

// The guests fill the server. After 15 seconds, as many newcomers get in as there are silent
// guests, and no more, and every poll is answered.
fn expect_silent_guests_give_way(guests: [Guest; places], newcomers_from: Origin) {
  with_server("--min-dosing 0 --start-dosing 450", max_connections: places, () => {
    sockets = guests.map(guest => guest.arrive())
    for pause in [1s, 2s, 2s, 2s, 2s, 2s, 2s, 2s] {
      poll_all(guests, sockets, water_on)
      wait(pause)
    }

    silent = guests.count(guest => guest.habit is :falls_silent(_, _))
    newcomers = List.filled_by(silent, _ => dial(newcomers_from))
    expect tasks.map(newcomers, socket => exchange(socket, stop_frame))
      == List.filled(silent, stop_frame)
    expect exchange(dial(newcomers_from), stop_frame) == []
    poll_all(guests, sockets, if silent == 0 { water_on } else { water_off })
  })
}

test "on a full server, every silent connection gives way to a stop, and no polling panel does" (
  guests: [Guest; places],
  newcomers_from: Origin,
) {
  expect_silent_guests_give_way(guests, newcomers_from)
}

test "one silent connection among polling panels gives way, whatever it last sent" {
  var guests = [Guest { origin: :this_machine, habit: :polls }; places]
  guests[0].habit = :falls_silent(each(Backlog.all), each(LastWords.all))
  expect_silent_guests_give_way(guests, :this_machine)
}

test "one silent connection among polling panels gives way, whatever their addresses" {
  var guests = [Guest { origin: each(Origin.all), habit: :polls }; places]
  guests[0] = Guest { origin: each(Origin.all), habit: :falls_silent(:one_read, :nothing) }
  expect_silent_guests_give_way(guests, each(Origin.all))
}

test "a server that's full of polling panels turns a newcomer away" {
  guest = Guest { origin: :this_machine, habit: each(Habit.polls, Habit.polls_across_packets) }
  expect_silent_guests_give_way([guest; places], each(Origin.all))
}

test "a panel that stops reading is dropped, with its waiting write, only as the server fills" {
  with_server("--min-dosing 0 --start-dosing 450", max_connections: places, () => {
    deaf = dial()
    expect Net.write(deaf, long_reads(backlog_size) + write_frame) is :sent

    // Connections that have come and gone don't count.
    for _ in 0..2 * places {
      expect send("visitor", poll_frame) == water_on
      close("visitor")
      wait(1s)
    }

    for number in 0..places - 2 { expect send("quiet-{number}", poll_frame) == water_on }
    wait(40s)
    if each(false, true) {
      newcomers = [dial(), dial()]
      expect tasks.map(newcomers, socket => exchange(socket, poll_frame)) == [water_on, water_on]
      expect catch_up(deaf).1 is :malformed
      for number in 0..places - 2 { expect holding("quiet-{number}") == [140_000, 450_000, 0, 0] }
    } else {
      expect catch_up(deaf).0.ends_with(write_confirmed)
    }
  })
}

test "a full server keeps a panel that's slowly reading a backlog of replies" {
  with_server("--min-dosing 0 --start-dosing 450", max_connections: places, () => {
    slow = dial()
    expect Net.write(slow, long_reads(backlog_size) + write_frame) is :sent
    for number in 0..places - 1 { expect send("quiet-{number}", poll_frame) == water_on }

    // The server may see no progress until a whole write, of up to 64 KB, has been taken.
    var replies = List<u8>()
    for _ in 0..9 {
      wait(1s)
      expect Net.read(slow, edit replies, 16_000) is :ok(16_000)
    }

    expect catch_up(slow).0.ends_with(write_confirmed)
  })
}
