// Keeps connections whose replies have backed up from filling the server. The listener makes room
// only by dropping a connection that it's waiting to read from, and it's waiting to write to these.
// It doesn't say when a newcomer needs a place, so they're dropped as soon as the server is full.
must not panic

import net
import tasks

// How long a connection's waiting replies may show no progress before it counts as stuck.
const patience = 5s

pub shared port Crowd = Connections { add, review }

// A connection is kept here until its socket closes, since the listener may still be writing to it
// after its last request. `stuck` is as of the last review.
pub type Connections { places: Int, open: List<Watched> = [], stuck: List<Watched> = [] }

type Watched { socket: net.ConnId, output: Output, unchanged_since: MonotonicTime }

// In bytes. A write that's waiting tops `untaken` up as the panel reads, so this is only sure to
// change when the next write begins. One write holds up to 64 KB of replies.
data Output { written: Int, untaken: Int }

fn Output.of(socket: net.Conn) -> Output {
  Output { written: Net.bytes_written(socket), untaken: Net.unacked_bytes(socket) }
}

fn Watched.new(socket: net.ConnId) -> Watched {
  Watched { socket, output: Output.of(socket), unchanged_since: Clock.monotonic() }
}

fn Watched.has_moved(self) -> Bool { Output.of(@socket) != @output }

pub fn Connections.new(places: Int) -> Connections { Connections { places } }

pub fn Connections.add(edit self, socket: net.ConnId) {
  @open.push(Watched(socket))
  @drop_stuck_if_full()
}

pub fn Connections.review(edit self) {
  @forget_closed()
  for edit watched in @open {
    if watched.has_moved() { watched = Watched(watched.socket) }
  }

  now = Clock.monotonic()
  @stuck = @open.filter(
    watched => watched.output.untaken > 0 and now - watched.unchanged_since >= patience
  )
  @drop_stuck_if_full()
}

fn Connections.forget_closed(edit self) { @open.retain(watched => Net.is_open(watched.socket)) }

fn Connections.drop_stuck_if_full(edit self) {
  if @stuck.is_empty() or @open.size < @places { return }

  @forget_closed()  // This visits every connection, so it isn't done for each new one.
  if @open.size < @places { return }

  for watched in @stuck {
    if watched.has_moved() { continue }
    Net.cancel_holder(watched.socket)
    Net.close(watched.socket)
  }

  @stuck.clear()
}

// Runs until it's canceled.
pub fn watch() {
  while tasks.sleep(1s) is :woke { Crowd.review() }
}
