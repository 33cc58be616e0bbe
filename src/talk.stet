// Handles one connection: it reads each frame, and sends the reply.
must not panic

import net
import server/listener { Connection }
import ./frame
import ./moisture
import ./registers { Device }
import ./rules

// All connections share one mill. Each request is a single call, and no other task runs during a
// call, so nobody sees a write half done, and all the values in a reply belong to one instant.
pub shared port Shared = Device { answer }

pub fn handle_connection(edit connection: Connection) {
  // **The stream.** Each frame starts where the last one ended, and none is read after a bad header
  // or a failure. Nothing else ends the connection, or is sent on it.
  claim before serve_frame(next) {
    (not serve_frame called and next.consumed == old connection.consumed)
      or (last serve_frame(previous) returned true and next.consumed == previous.consumed)
  }

  claim if succeeds { last serve_frame returned false } else { serve_frame failed _ }
  claim never uses network except [serve_frame]

  loop {
    connection.mark_idle()  // A shutdown doesn't wait for a connection that is between requests.

    // After a bad header there's no telling where the next frame starts, so the connection ends.
    if not serve_frame(edit connection) { return }
  }
}

// Reads the next frame and replies to it. Returns false if its header isn't Modbus.
fn serve_frame(edit connection: Connection) -> Bool {
  spec start = old connection.consumed.size

  // **Frames.** Unless the connection fails, this takes one whole frame, carries it out and replies
  // once, or else takes a bad header and does neither.
  claim if fails { Connection.read_exact failed _ or Connection.send failed _ }
  claim if succeeds {
    taken = connection.consumed[start..]
    if result {
      rules.is_frame(taken) and Shared.answer called and Connection.send returned _
    } else {
      taken.size == 7 and not rules.starts_with_header(taken)
    }
  }

  claim Shared.answer.calls.size <= 1 and Connection.send.calls.size <= 1

  // **What the mill is asked.** It gets a request only once all of it has arrived, however it was
  // split, and gets it unchanged, with the moisture as it is after that wait.
  claim before Shared.answer(_, request) {
    last Connection.read_exact(reader, _) returned _
      and rules.is_frame(reader.consumed[start..])
      and request == reader.consumed[start + 7..]
  }

  claim before Shared.answer(reading, _) {
    last Clock.now returned now and reading == moisture.reading_at(now)
  }

  claim before Shared.answer(_, _) {
    after Connection.read_exact(_, _) returned _ { Clock.now called }
  }

  // **What the panel is told.** It gets the mill's reply unchanged, under its request's IDs.
  claim before Connection.send(sender, sent) {
    taken = sender.consumed[start..]
    rules.is_frame(sent)
      and sent[..2] == taken[..2]
      and sent[6] == taken[6]
      and last Shared.answer returned reply
      and sent[7..] == reply
  }

  claim never uses network except [Connection.read_exact, Connection.send]

  header = frame.parse_header(connection.read_exact(frame.header_size)) else return false
  request = connection.read_exact(header.pdu_size)
  reply = Shared.answer(moisture.reading_at(Clock.now()), request)
  connection.send(header.reply(reply))
  true
}

// Modbus has no message for the end of a connection.
pub fn send_goodbye(_socket: net.Conn, _reason: listener.EndReason) {
  claim never uses network
}
