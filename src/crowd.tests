// Who may stay connected, and for how long.
import fake_net
import net
import tasks
import server/scenarios { Reply, checkpoint, close, day, send_sigterm, wait, write_bytes }
import ./main { with_server }
import ./panel {
  after_write, ask, before_write, framed, holding, is_closed, press_stop, send, stop_frame, write,
  write_confirmed, write_frame,
}
import ./wire { hex }

with scenarios

// ## Silence

// Silence has no limit to aim at, so this is just a short one and a long one.
fn each_silence() -> Duration { each(15m, day * 30) }

test "a panel may be silent between requests, but not in the middle of one" {
  with_server(() => {
    request = framed("07")
    expect send("quiet", request) != []
    expect send("stalled", request[..7]) == []

    wait(11s)
    expect is_closed("stalled")
    wait(each_silence())
    expect not is_closed("quiet")
  })
}

test "a panel that connects and never sends anything stays connected" {
  with_server(() => {
    expect not is_closed("mute")  // This opens it, and sends nothing.
    wait(each_silence())
    expect not is_closed("mute")
  })
}

test "a stop is confirmed after a long silence, even as a connection's first request" {
  with_server("--min-dosing 0 --fixed-moisture 12", () => {
    write(:target, [160_000, 450_000, 10_000])
    write(:mode, [1])
    expect holding() == [160_000, 476_190, 10_000, 1]
    expect not is_closed("unused")  // This opens it, and sends nothing.

    wait(each_silence())
    press_stop(each("panel", "unused"))
    expect holding() == [160_000, 0, 10_000, 0]
  })
}

test "a stop that stalls after a long silence gets 10 seconds, and changes nothing" {
  with_server("--min-dosing 0 --fixed-moisture 12", () => {
    write(:target, [160_000, 450_000, 10_000])
    wait(each_silence())
    waiting = write_bytes("panel", stop_frame[..stop_frame.size - 1], 9900ms)
    expect not waiting.is_closed() and waiting.bytes() == []
    ending = write_bytes("panel", [], 200ms)
    expect ending.is_closed() and ending.bytes() == []
    expect holding("other") == [160_000, 450_000, 10_000, 0]
  })
}

// A panel acts after a silence of a second, doubled this many times. That's up to two years.
data QuietTurn { panel: PanelNumber, doublings: Doublings, act: QuietAct }

type PanelNumber = Int where 0 <= it < 3
type Doublings = Int where 0 <= it <= 26
type QuietAct = starts_water | stops_water | is_refused

test "while the server has room, no silence costs a panel its next request" (
  turns: [QuietTurn; 4],
) {
  with_server("--min-dosing 0", () => {
    for number in 0..3 { expect not is_closed("panel-{number}") }

    var rate = 0
    for turn in turns {
      wait(1s * (1 << turn.doublings), jumps: 2)
      panel = "panel-{turn.panel}"
      match turn.act {
        :starts_water => {
          rate = 450_000
          write(:rate, [rate], panel)
        }
        :stops_water => {
          rate = 0
          press_stop(panel)
        }
        :is_refused => { expect ask(panel, "07") == hex("87 01") }
      }

      expect holding(panel) == [140_000, rate, 0, 0]
    }
  })
}

// ## A request that arrives slowly

type Lead = nothing | an_answered_request | a_request_in_the_same_packet

test "a request that stalls at any byte gets 10 seconds, and changes nothing" {
  with_server(() => {
    part = write_frame[..each(1..write_frame.size)]
    (other, its_reply) = (hex("0002 0000 0002 01 07"), hex("0002 0000 0003 01 87 01"))
    match each(Lead.all) {
      :nothing => { expect send("stalled", part) == [] }
      :an_answered_request => {
        expect send("stalled", other) == its_reply
        expect send("stalled", part) == []
      }
      :a_request_in_the_same_packet => { expect send("stalled", other + part) == its_reply }
    }

    expect holding("reader") == before_write
    expect not write_bytes("stalled", [], 8500ms).is_closed()
    ending = write_bytes("stalled", [], 1500ms)
    expect ending.is_closed() and ending.bytes() == []
    expect holding("reader") == before_write
  })
}

// Sends a byte at a time, evenly over this long, until the server responds or closes the
// connection. Returns that response, and how long after the first byte it came.
fn trickle(connection: Str, bytes: [u8], over: Duration) -> (Reply, Duration) {
  began = Clock.monotonic()
  for byte in bytes {
    reply = write_bytes(connection, [byte], over / (bytes.size - 1))
    if reply.is_closed() or reply.bytes() != [] { return (reply, Clock.monotonic() - began) }
  }

  panic("the server ignored a whole request")
}

test "a request may trickle in for nearly 10 seconds, however long the connection has been open" {
  with_server(() => {
    for silence in [0s, 0s, each_silence()] {
      wait(silence)
      (reply, time) = trickle("slow", write_frame, over: 9500ms)
      expect reply.bytes() == write_confirmed and time >= 9500ms
    }

    expect holding("reader") == after_write
  })
}

test "a request that trickles in for longer is cut off at 10 seconds, and changes nothing" {
  with_server(() => {
    // At 12s, the header and the rest each take under 10 seconds. At 60s, the header doesn't.
    (reply, time) = trickle("slow", write_frame, over: each(10500ms, 12s, 60s))
    expect reply.is_closed() and reply.bytes() == []
    expect 10s <= time <= 10200ms
    expect holding("reader") == before_write
  })
}

// ## A panel that stops reading

// The simulated network holds this many reads, but it and the server don't hold all their replies.
const backlog_size = 8_000

// Runs `scenario` a second after a panel has sent a backlog of reads and then `write_frame`.
// That panel reads no reply unless `scenario` does.
fn with_deaf_panel(scenario: fn(net.Conn)) {
  var frames = List<u8>()
  read = hex("0000 0006 01 03 0000 0004")
  for transaction in 0..backlog_size {
    frames.put_be16(u16(transaction))
    frames.extend(read)
  }

  with_server(() => {
    deaf = net.connect("127.0.0.1", 8090) catch _ { panic("the server is listening") }
    expect Net.write(deaf, frames + write_frame) is :sent
    wait(1s)
    scenario(deaf)
  })
}

// The reply to a read in that backlog, which asks for just the target and the rate.
fn backlog_reply(values: [Int]) -> List<u8> { hex("03 08 {values[0].hex(8)} {values[1].hex(8)}") }

// Reads until the connection ends or is silent for a second. Returns the bytes, and which it was.
fn catch_up(panel: net.Conn) -> (List<u8>, Net.read) {
  var bytes = List<u8>()
  loop {
    outcome = tasks.limit_waits(1s, () => Net.read(panel, edit bytes, 1 << 16))
    if outcome is not :ok(_) { return (bytes, outcome) }
  }
}

test "a panel that stops reading holds up nobody else, and later gets every reply in order" {
  with_deaf_panel(deaf => {
    expect holding("other") == before_write
    write(:target, [140_000, 65_536], "other")
    wait(57s)
    meanwhile = holding("other")
    expect meanwhile == [140_000, 65_536, 0, 0]

    (replies, outcome) = catch_up(deaf)
    expect outcome is :timed_out
    expect replies.size == 17 * backlog_size + write_confirmed.size
    expect replies.ends_with(write_confirmed)
    expect holding("other") == after_write

    // The reads that were answered before the other panel's write have none of it.
    header = hex("0000 000b 01")
    var contents = List<List<u8>>()
    for transaction in 0..backlog_size {
      reply = replies[17 * transaction..][..17]
      expect reply.be16(0) == u16(transaction) and reply[2..7] == header
      contents.push(reply[7..])
    }

    contents.dedup()
    expect contents == [backlog_reply(before_write), backlog_reply(meanwhile)]
  })
}

test "a panel that reads nothing for a minute is cut off, and its waiting write is dropped" {
  with_deaf_panel(deaf => {
    wait(61s)
    expect catch_up(deaf).1 is :malformed  // That's how a reset shows.
    expect holding("other") == before_write
  })
}

// ## A full server

const places = 6

// By default, a listener has other rules for each kind of address.
table Origin   | address: Str {
  this_machine | "127.0.0.1"
  private      | "192.168.0.7"
  public       | "8.8.8.8"
}

fn dial(origin: Origin = :this_machine) -> net.Conn {
  fake_net.at(origin.address)
  net.connect("127.0.0.1", 8090) catch _ { panic("the server is listening") }
}

// Sends bytes, and returns the first that come back within a second.
fn exchange(socket: net.Conn, bytes: [u8]) -> List<u8> {
  var reply = List<u8>()
  _ = Net.write(socket, bytes)
  _ = tasks.limit_waits(1s, () => Net.read(socket, edit reply, 1 << 16))
  reply
}

// A read of the dosing rate, and its reply before and after a stop.
const poll_frame = framed("03 0002 0002")
const water_on = framed("03 04 {450_000.hex(8)}")
const water_off = framed("03 04 0000 0000")

// The simulated network holds the replies to about 2,600 of these reads.
fn long_reads(count: Size) -> List<u8> { List.filled(count, framed("04 0000 0008")).join([]) }

data Guest { origin: Origin, habit: Habit }

// One that falls silent reads none of its replies.
type Habit = polls | polls_across_packets | falls_silent(Backlog, LastWords)
type LastWords = nothing | half_a_request | a_bad_header | a_half_close

table Backlog   | reads: Size {
  empty         | 0
  one_read      | 1
  just_too_long | 3_000
  far_too_long  | 8_000
}

fn Guest.arrive(self) -> net.Conn {
  socket = dial(@origin)
  match @habit {
    :polls => {}
    :polls_across_packets => { expect Net.write(socket, poll_frame[..5]) is :sent }
    :falls_silent(backlog, last_words) => {
      ending = match last_words {
        :nothing | :a_half_close => hex("")
        :half_a_request => hex("0001 0000 0006 01 06")
        :a_bad_header => hex("0001 0001 0006 01")
      }

      expect Net.write(socket, long_reads(backlog.reads) + ending) is :sent
      if last_words is :a_half_close { Net.shutdown(socket) }
    }
  }

  socket
}

// Has each guest that polls do so once, and expects this reply.
fn poll_all(guests: [Guest], sockets: [net.Conn], reply: [u8]) {
  for i, guest in guests {
    bytes = match guest.habit {
      :polls => copy poll_frame
      :polls_across_packets => concat([poll_frame[5..], poll_frame[..5]])
      :falls_silent(_, _) => continue
    }

    expect exchange(sockets[i], bytes) == reply
  }
}

// The guests fill the server. After 15 seconds, as many newcomers get in as there are silent
// guests, and no more, and every poll is answered.
fn expect_silent_guests_give_way(guests: [Guest; places], newcomers_from: Origin) {
  with_server("--min-dosing 0 --start-dosing 450", max_connections: places, () => {
    sockets = guests.map(guest => guest.arrive())
    for pause in [1s, 2s, 2s, 2s, 2s, 2s, 2s, 2s] {
      poll_all(guests, sockets, water_on)
      wait(pause)
    }

    silent = guests.count(guest => guest.habit is :falls_silent(_, _))
    newcomers = List.filled_by(silent, _ => dial(newcomers_from))
    expect tasks.map(newcomers, socket => exchange(socket, stop_frame))
      == List.filled(silent, stop_frame)
    expect exchange(dial(newcomers_from), stop_frame) == []
    poll_all(guests, sockets, if silent == 0 { water_on } else { water_off })
  })
}

test "on a full server, every silent connection gives way to a stop, and no polling panel does" (
  guests: [Guest; places],
  newcomers_from: Origin,
) {
  expect_silent_guests_give_way(guests, newcomers_from)
}

test "one silent connection among polling panels gives way, whatever it last sent" {
  var guests = [Guest { origin: :this_machine, habit: :polls }; places]
  guests[0].habit = :falls_silent(each(Backlog.all), each(LastWords.all))
  expect_silent_guests_give_way(guests, :this_machine)
}

test "one silent connection among polling panels gives way, whatever their addresses" {
  var guests = [Guest { origin: each(Origin.all), habit: :polls }; places]
  guests[0] = Guest { origin: each(Origin.all), habit: :falls_silent(:one_read, :nothing) }
  expect_silent_guests_give_way(guests, each(Origin.all))
}

test "a server that's full of polling panels turns a newcomer away" {
  guest = Guest { origin: :this_machine, habit: each(Habit.polls, Habit.polls_across_packets) }
  expect_silent_guests_give_way([guest; places], each(Origin.all))
}

// Runs `scenario` on a server with one free place, nearly a minute after a panel sent a backlog of
// reads and then `write_frame`. That panel has read no reply. The other connections are quiet.
fn with_deaf_panel_and_one_free_place(scenario: fn(net.Conn)) {
  with_server("--min-dosing 0 --start-dosing 450", max_connections: places, () => {
    deaf = dial()
    expect Net.write(deaf, long_reads(backlog_size) + write_frame) is :sent

    // Connections that have come and gone don't count.
    for _ in 0..2 * places {
      expect send("visitor", poll_frame) == water_on
      close("visitor")
      wait(1s)
    }

    for number in 0..places - 2 { expect send("quiet-{number}", poll_frame) == water_on }
    wait(40s)
    scenario(deaf)
  })
}

test "a panel that stops reading is kept, with its waiting write, while one place is free" {
  with_deaf_panel_and_one_free_place(deaf => { expect catch_up(deaf).0.ends_with(write_confirmed) })
}

test "a panel that stops reading is dropped, with its waiting write, as the server fills" {
  with_deaf_panel_and_one_free_place(deaf => {
    newcomers = [dial(), dial()]
    expect tasks.map(newcomers, socket => exchange(socket, poll_frame)) == [water_on, water_on]
    expect catch_up(deaf).1 is :malformed
    for number in 0..places - 2 { expect holding("quiet-{number}") == [140_000, 450_000, 0, 0] }
  })
}

test "a full server keeps a panel that's slowly reading a backlog of replies" {
  with_server("--min-dosing 0 --start-dosing 450", max_connections: places, () => {
    slow = dial()
    expect Net.write(slow, long_reads(backlog_size) + write_frame) is :sent
    for number in 0..places - 1 { expect send("quiet-{number}", poll_frame) == water_on }

    // The server may see no progress until a whole write, of up to 64 KB, has been taken.
    var replies = List<u8>()
    for _ in 0..9 {
      wait(1s)
      expect Net.read(slow, edit replies, 16_000) is :ok(16_000)
    }

    expect catch_up(slow).0.ends_with(write_confirmed)
  })
}

// ## Shutting down

test "a shutdown doesn't wait for an idle panel" {
  with_server(() => {
    expect send("panel", hex("0001 0000 0002 01 07")) != []
    since = checkpoint()
    send_sigterm()
    expect since.exit_codes() == [0]
    expect checkpoint().at - since.at < 1000
  })
}

test "a panel that stops reading delays a shutdown by no more than 4 seconds" {
  with_deaf_panel(_ => {
    since = checkpoint()
    send_sigterm()
    expect since.exit_codes() == [0]
    expect checkpoint().at - since.at <= 4000
  })
}
