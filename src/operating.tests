// What operators see as they run the mill from their panels, alone and at the same time.
import tasks
import server/scenarios { close, start, wait }
import ./main { with_server }
import ./panel {
  after_write, ask, before_write, expect_illegal_value, framed, holding, input, let_go, press_stop,
  send, stop_request, write, write_confirmed, write_frame, write_request,
}
import ./wire { hex }

with scenarios

// ## The moisture and the setpoints

test "the moisture changes as time passes" {
  with_server(() => {
    earlier = input()[0]
    wait(5s)
    later = input()[0]
    expect earlier != later
    for moisture in [earlier, later] { expect 110_000 <= moisture <= 130_000 }
  })
}

test "a write is seen by other panels, until the server restarts" {
  with_server(() => {
    expect send("writer", write_frame) == write_confirmed
    expect holding("reader") == after_write
    start([])
    expect holding("later") == before_write
  })
}

test "a target over 100% is refused, and the server carries on" {
  with_server(() => {
    expect_illegal_value(:target, [0xffff_ffff])
    expect holding() == before_write
  })
}

test "the configured limits apply, and a refusal leaves the connection open" {
  with_server(() => {
    for target in [139_999, 180_001] { expect_illegal_value(:target, [target]) }
    for rate in [49_999, 1_200_001] { expect_illegal_value(:rate, [rate]) }
    write(:target, [140_000, 1_200_000])
    write(:target, [180_000, 50_000])
  })
}

// `simulate` runs each of these two many times, with the server's tasks in other orders.
test "while panels write, a reader sees all of one write and nothing of another" {
  with_server(() => {
    // These differ from each other in both words of the rate.
    written: List<List<Int>> = [[140_000, 0x0000_ffff, 0, 0], [180_000, 0x0001_0000, 0, 0]]
    _ = simulate(only: [], () => tasks.map_index(4, i => {
      if i < 2 {
        write(:target, written[i][..2], "panel-{i}")
      } else {
        seen = holding("panel-{i}")
        expect written.has(seen) or seen == before_write
      }
    }))

    expect written.has(holding("reader"))
  })
}

test "when two panels each write a different setpoint at once, both are kept" {
  with_server(() => {
    writes = [write_request(:target, [165_000]), write_request(:rate, [500_001])]
    _ = simulate(only: [], () => tasks.map_index(2, i => ask("panel-{i}", writes[i])))
    expect holding("reader") == [165_000, 500_001, 0, 0]
  })
}

// ## Automatic dosing

test "an operator commissions automatic dosing, with the moisture held still" {
  with_server("--min-dosing 100 --fixed-moisture 12", () => {
    // The need is shown in manual too.
    expect holding() == [140_000, 100_000, 0, 0]
    expect input() == [120_000, 0, 100_000, 0]
    write(:target, [160_000, 450_000, 10_000])
    expect input() == [120_000, 476_190, 450_000, 0]

    // In automatic, the rate follows it.
    expect ask("panel", "06 0006 0001") == hex("06 0006 0001")
    expect holding() == [160_000, 476_190, 10_000, 1]
    write(:target, [165_000])
    expect input() == [120_000, 538_922, 538_922, 1]

    // A refusal changes nothing.
    for (request, refusal) in [
      (write_request(:rate, [538_922]), "90 03"),
      (write_request(:target, [170_000, 500_000]), "90 03"),
      (write_request(:target, [170_000, 500_000, 12_000, 1]), "90 03"),
      (write_request(:flow, [100_001, 0]), "90 03"),
      (write_request(:flow, [12_000, 2]), "90 03"),
      ("06 0006 0100", "86 03"),
      ("06 0005 0000", "86 02"),
      ("06 0007 0000", "86 02"),
      ("10 0005 0002 04 2710 0000", "90 02"),
      ("03 0006 0002", "83 02"),
      ("04 0006 0001", "84 02"),
    ] {
      expect ask("panel", request) == hex(refusal)
      expect holding() == [165_000, 538_922, 10_000, 1]
    }

    // The rate is held within its limits.
    write(:flow, [30_000])
    expect input() == [120_000, 1_616_766, 1_200_000, 3]
    write(:flow, [0])
    expect input() == [120_000, 0, 100_000, 2]

    // The exact need is 314812.5 counts.
    write(:target, [148_032])
    write(:flow, [9_568])
    expect input() == [120_000, 314_813, 314_813, 1]

    // Going to manual keeps the rate, though the same request doubles the flow.
    write(:target, [165_000])
    write(:flow, [10_000])
    write(:flow, [20_000, 0])
    expect holding() == [165_000, 538_922, 20_000, 0]
    expect input() == [120_000, 1_077_844, 538_922, 0]

    // Whether a rate may be written goes by the mode after the write.
    expect ask("panel", write_request(:target, [170_000, 500_000, 10_000, 1])) == hex("90 03")
    write(:mode, [1])
    expect holding() == [165_000, 1_077_844, 20_000, 1]
    write(:target, [170_000, 500_000, 10_000, 0])
    expect input() == [120_000, 602_410, 500_000, 0]
  })
}

// The need for a flow of 10000 and a target of 16%, which comes to 250/21 counts for each count
// that the moisture is short.
fn usual_need(moisture: Int) -> Int { (500 * (160_000 - moisture) + 21) / 42 }

test "the rate follows the drifting moisture in automatic, and then stands still in manual" {
  with_server("--min-dosing 100", () => {
    write(:target, [160_000])
    write(:flow, [10_000, 1])
    var rates_seen = Set<Int>()
    for _ in 0..40 {
      wait(50s)
      values = input()
      need = usual_need(values[0])
      expect values[1..] == [need, need, 1]
      rates_seen.add(need)
    }

    expect rates_seen.size > 30

    // These three are answered at one instant, well after the last read.
    wait(20s)
    read_rate = framed("03 0002 0002")
    go_to_manual = hex("0002 0000 0006 01 06 0006 0000")
    replies = send("panel", concat([read_rate, go_to_manual, read_rate]))
    rate = Int(replies.be32(9) else panic("the first read got no rate"))
    rate_reply = framed("03 04 {rate.hex(8)}")
    expect replies == concat([rate_reply, go_to_manual, rate_reply])

    var needs_seen = Set<Int>()
    for _ in 0..10 {
      wait(50s)
      values = input()
      expect values[1..] == [usual_need(values[0]), rate, 0]
      needs_seen.add(values[1])
    }

    expect needs_seen.size > 5
  })
}

test "going to manual at a flow of 0 keeps that rate of 0, and no earlier rate comes back" {
  with_server("--min-dosing 0 --fixed-moisture 12", () => {
    write(:target, [160_000, 450_000, 10_000])
    write(:mode, [1])
    write(:flow, [0])
    expect input() == [120_000, 0, 0, 1]
    write(:flow, [10_000, 0])
    expect holding() == [160_000, 0, 10_000, 0]
  })
}

test "a read may have an odd count if it ends with the mode, which the inputs don't have" {
  with_server("--min-dosing 0 --fixed-moisture 12", () => {
    write(:target, [160_000, 450_000, 10_000])
    write(:mode, [1])
    expect ask("panel", "03 0004 0003") == hex("03 06 0000 2710 0001")
    expect ask("panel", "03 0002 0005") == hex("03 0a 0007 441e 0000 2710 0001")
    expect ask("panel", "04 0004 0003") == hex("84 02")
  })
}

test "automatic dosing goes on when no panel is left" {
  with_server("--min-dosing 0 --fixed-moisture 12", () => {
    write(:target, [160_000, 450_000, 10_000])
    write(:mode, [1])
    close("panel")
    wait(20s)
    expect holding("later") == [160_000, 476_190, 10_000, 1]
  })
}

test "a restart begins in manual, with no flow" {
  with_server(() => {
    write(:flow, [10_000, 1])
    start([])
    expect holding("later") == [160_000, 450_000, 0, 0]
  })
}

test "while panels change the flow and the mode, each reply is of one instant" {
  with_server("--min-dosing 100 --fixed-moisture 12", () => {
    write(:target, [160_000])
    write(:flow, [10_000, 1])
    _ = simulate(only: [], () => tasks.map_index(4, i => {
      panel = "panel-{i}"
      match i {
        0 => write(:flow, [20_000], panel)
        1 => write(:mode, [0], panel)
        2 => {
          expect holding(panel) is [160_000, 476_190, 10_000, 0 | 1]
            | [160_000, 952_381, 20_000, 0 | 1]
            | [160_000, 476_190, 20_000, 0]
        }
        else => {
          expect input(panel) is [120_000, 476_190, 476_190, 0 | 1]
            | [120_000, 952_381, 952_381, 0 | 1]
            | [120_000, 952_381, 476_190, 0]
        }
      }
    }))

    expect holding() is [160_000, 476_190 | 952_381, 20_000, 0]
  })
}

// ## The stop button

test "an operator stops the water, and starts it again" {
  with_server("--min-dosing 0 --fixed-moisture 12", () => {
    // A stop in manual.
    write(:target, [160_000, 450_000, 10_000])
    press_stop()
    expect holding() == [160_000, 0, 10_000, 0]
    expect input() == [120_000, 476_190, 0, 0]
    expect ask("panel", "03 000a 0001") == hex("03 02 0000")

    // A stop in automatic, by function 16.
    write(:mode, [1])
    expect holding() == [160_000, 476_190, 10_000, 1]
    expect ask("panel", "10 000a 0001 02 0001") == hex("10 000a 0001")
    expect holding() == [160_000, 0, 10_000, 0]

    // The water stays off as the need changes.
    write(:flow, [20_000])
    write(:target, [165_000])
    expect input() == [120_000, 1_077_844, 0, 0]
    press_stop()
    expect input() == [120_000, 1_077_844, 0, 0]

    // Nothing latches, and letting go changes nothing.
    write(:mode, [1])
    let_go()
    expect holding() == [165_000, 1_077_844, 20_000, 1]

    // Nor does a refusal.
    for (request, refusal) in [
      ("06 000a 0002", "86 03"),
      ("06 000a 0100", "86 03"),
      ("06 0009 0001", "86 02"),
      ("06 000b 0001", "86 02"),
      ("10 000a 0002 04 0001 0000", "90 02"),
      ("03 0009 0002", "83 02"),
      ("03 0000 000b", "83 02"),
      ("04 000a 0001", "84 02"),
    ] {
      expect ask("panel", request) == hex(refusal)
      expect holding() == [165_000, 1_077_844, 20_000, 1]
    }

    // Another panel sees a stop, and starts the water before the button is let go.
    press_stop()
    expect input("other") == [120_000, 1_077_844, 0, 0]
    write(:rate, [300_000], "other")
    let_go()
    expect holding() == [165_000, 300_000, 20_000, 0]
  })
}

test "the water stays off after a stop, as the moisture drifts" {
  with_server("--min-dosing 0", () => {
    write(:target, [160_000])
    write(:flow, [10_000, 1])
    press_stop()
    var needs_seen = Set<Int>()
    for _ in 0..10 {
      wait(50s)
      values = input()
      expect values[1..] == [usual_need(values[0]), 0, 0]
      needs_seen.add(values[1])
    }

    expect needs_seen.size > 5
  })
}

test "a stop isn't undone by panels that write the flow, go to manual or let go at the same time" {
  with_server("--min-dosing 0 --fixed-moisture 12", () => {
    write(:target, [160_000])
    write(:flow, [10_000, 1])
    _ = simulate(only: [], () => tasks.map_index(4, i => {
      panel = "panel-{i}"
      match i {
        0 => {
          press_stop(panel)
          expect input(panel) is [120_000, 476_190 | 952_381, 0, 0]
        }
        1 => write(:flow, [20_000, 0], panel)
        2 => let_go(panel)
        else => {
          expect holding(panel) is [160_000, 476_190, 10_000, 1]
            | [160_000, 476_190, 20_000, 0]
            | [160_000, 0, 10_000 | 20_000, 0]
        }
      }
    }))

    expect holding() == [160_000, 0, 20_000, 0]
  })
}

test "a stop works under any unit ID" {
  with_server("--min-dosing 0 --fixed-moisture 12", () => {
    write(:target, [160_000, 450_000, 10_000])
    stop = hex("0001 0000 0006 {each("00", "ff")} {stop_request}")
    expect send("panel", stop) == stop
    expect holding() == [160_000, 0, 10_000, 0]
  })
}

test "a write of the rate that began before a stop, and ends after it, starts the water again" {
  with_server("--min-dosing 0 --fixed-moisture 12", () => {
    write(:target, [160_000, 450_000, 10_000])
    late = framed(write_request(:rate, [300_000]))
    expect send("panel", late[..late.size - 1]) == []
    press_stop("other")
    expect holding("other") == [160_000, 0, 10_000, 0]

    wait(1s)
    expect send("panel", late[late.size - 1..]) == framed("10 0002 0002")
    expect holding() == [160_000, 300_000, 10_000, 0]
  })
}

test "a restart forgets a stop" {
  with_server("--min-dosing 0 --fixed-moisture 12 --start-dosing 450", () => {
    press_stop()
    expect holding() == [140_000, 0, 0, 0]
    start([])
    expect holding("later") == [140_000, 450_000, 0, 0]
  })
}

test "with --min-dosing above 0, a stop is refused and the water keeps running" {
  with_server("--min-dosing 100 --fixed-moisture 12", () => {
    write(:target, [160_000])
    write(:flow, [10_000, 1])
    expect ask("panel", stop_request) == hex("86 03")
    let_go()
    expect holding() == [160_000, 476_190, 10_000, 1]
  })
}
