// Handles one connection: it reads each frame, and sends the reply.
must not panic

import net
import tasks
import server/listener
import ./frame
import ./moisture
import ./registers { Device }

// All connections share one mill. Each request is a single call, and no other task runs during a
// call, so nobody sees a write half done.
pub shared port Shared = Device { answer }

pub const options: listener.Options = listener.Options {
  idle_timeout: 10m,  // A panel keeps its connection open between polls.
  request_read_timeout: 10s,
  shutdown_timeout: 4s,
  files_per_connection: 0,
  limits: tasks.Limits { cpu: :per_slice(10s), memory: 1 << 20 },
}

pub fn handle_connection(edit connection: listener.Connection) {
  loop {
    connection.mark_idle()  // A shutdown doesn't wait for a connection that is between requests.

    // After a bad header there's no telling where the next frame starts, so the connection ends.
    header = frame.parse_header(connection.read_exact(frame.header_size)) else return
    request = connection.read_exact(header.pdu_size)
    reply = Shared.answer(moisture.reading_at(Clock.now()), request)
    connection.send(header.reply(reply))
  }
}

// Modbus has no message for the end of a connection.
pub fn send_goodbye(_socket: net.Conn, _reason: listener.EndReason) {}
