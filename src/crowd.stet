// Listens for connections, and decides who may stay connected. The listener enforces most of that
// from its options, and `Connections` covers the one case that it can't.
must not panic

import net
import tasks
import server/listener
import ./talk

const listener_options: listener.Options = listener.Options {
  // A button may go unpressed for months. TCP keepalive drops a panel that has vanished.
  idle_timeout: forever,
  request_read_timeout: 10s,
  write_timeout: 60s,
  shutdown_timeout: 4s,
  evict_when_full: :any_idle,  // Forgotten connections mustn't shut out a stop.
  // There's no proxy, but this has the listener ignore addresses. Otherwise it keeps a silent
  // connection from one address while it turns away a stop from a busier one.
  behind_proxy: true,
  queues_new_callers: false,  // One in that queue would hold a place before `Crowd` had counted it.
  // A connection opens nothing but its socket. By default the listener would set aside a second
  // file descriptor for each, and fewer would fit.
  files_per_connection: 0,
  // A connection needs far less than these, so they only keep a bug in one from starving the rest.
  // The one on processor time is the listener's default, which has none on memory.
  limits: tasks.Limits { cpu: :per_slice(10s), memory: 1 << 20 },
}

// Serves panels until SIGTERM, or returns false if it can't listen. `on_ready` is passed the port.
// With no `max_connections`, it holds as many as the machine allows.
pub fn serve(address: net.Address, max_connections: Int?, on_ready: concurrent fn(Int)) -> Bool {
  options = listener.Options { ..listener_options, max_connections }
  with Crowd = Connections { places: options.effective_max_connections() } {
    listener.serve(
      address.host,
      address.port,
      options,
      on_ready,
      connection => {
        Crowd.add(connection.socket)
        talk.handle_connection(edit connection)
      },
      talk.send_goodbye,
      background: review_every_second,
    )
  }
}

// ## Stuck connections

// The listener makes room only by dropping a connection that it's waiting to read from, and it's
// waiting to write to one whose replies have backed up. It doesn't say when a newcomer needs a
// place, so those are dropped here as soon as the server is full.
shared port Crowd = Connections { add, review }

// How long a connection's waiting replies may show no progress before it counts as stuck.
const patience = 5s

type Connections {
  places: Int,
  // A connection is kept here until its socket closes, since the listener may still be writing to
  // it after its last request.
  open: List<Watched> = [],
  // The time of the last review, if that found stuck connections and they haven't been dropped.
  // Without it, each new connection would have to look through all the others.
  found_stuck_at: MonotonicTime? = none,
}

type Watched { socket: net.ConnId, output: Output, unchanged_since: MonotonicTime }

// In bytes. A write that's waiting tops `untaken` up as the panel reads, so this is only sure to
// change when the next write begins. One write holds up to 64 KB of replies.
data Output { written: Int, untaken: Int }

fn Output.of(socket: net.Conn) -> Output {
  Output { written: Net.bytes_written(socket), untaken: Net.unacked_bytes(socket) }
}

fn Watched.new(socket: net.ConnId) -> Watched {
  Watched { socket, output: Output.of(socket), unchanged_since: Clock.monotonic() }
}

fn Watched.has_moved(self) -> Bool { Output.of(@socket) != @output }

fn Watched.was_stuck_at(self, review: MonotonicTime) -> Bool {
  @output.untaken > 0 and review - @unchanged_since >= patience
}

fn Connections.add(edit self, socket: net.ConnId) {
  @open.push(Watched(socket))
  @drop_stuck_if_full()
}

fn Connections.review(edit self) {
  @forget_closed()
  for edit watched in @open {
    if watched.has_moved() { watched = Watched(watched.socket) }
  }

  now = Clock.monotonic()
  @found_stuck_at = if @open.any(watched => watched.was_stuck_at(now)) { now } else { none }
  @drop_stuck_if_full()
}

fn Connections.forget_closed(edit self) { @open.retain(watched => Net.is_open(watched.socket)) }

fn Connections.drop_stuck_if_full(edit self) {
  review = @found_stuck_at else return
  if @open.size < @places { return }

  @forget_closed()  // This visits every connection, so it isn't done for each new one.
  if @open.size < @places { return }

  for watched in @open {
    if not watched.was_stuck_at(review) or watched.has_moved() { continue }

    // Canceling ends the write that the connection's task is waiting in, so that the task gives up
    // its place. That leaves the socket open, so Stet asks for a close after it. Closing resets the
    // panel now, and lets `forget_closed` see that it has gone.
    Net.cancel_holder(watched.socket)
    Net.close(watched.socket)
  }

  @found_stuck_at = none
}

// Runs until it's canceled.
fn review_every_second() {
  while tasks.sleep(1s) is :woke { Crowd.review() }
}
