// How the server splits one connection's bytes into frames.
import server/scenarios { close, write_bytes }
import ./main { with_server }
import ./panel { before_write, holding, send, write_frame }
import ./wire { hex }

with scenarios

test "a reply has its request's transaction ID and unit ID" {
  with_server(() => {
    expect send("panel", hex("abcd 0000 0002 11 07")) == hex("abcd 0000 0003 11 87 01")
    expect send("panel", hex("0000 0000 0002 00 07")) == hex("0000 0000 0003 00 87 01")
    expect send("panel", hex("ffff 0000 0002 ff 07")) == hex("ffff 0000 0003 ff 87 01")
  })
}

test "a first frame is answered even if it begins as another protocol's does" {
  with_server(() => {
    transaction = each("1603", "0001", "0003", "4745")  // TLS, STUN, TURN and the "GE" of GET
    expect send("panel", hex("{transaction} 0000 0006 01 01 0000 0001"))
      == hex("{transaction} 0000 0003 01 81 01")
  })
}

test "a frame may arrive in pieces" {
  with_server(() => {
    request = hex("0001 0000 0006 01 01 0000 0001")
    split = each(1..12)
    expect send("panel", request[..split]) == []
    expect send("panel", request[split..]) == hex("0001 0000 0003 01 81 01")
  })
}

test "frames that arrive together are answered in order" {
  with_server(() => {
    expect send("panel", hex("0001 0000 0002 01 07  0002 0000 0002 01 11"))
      == hex("0001 0000 0003 01 87 01  0002 0000 0003 01 91 01")
  })
}

test "the longest frame is answered" {
  with_server(() => {
    expect send("panel", hex("0001 0000 0106 01 41") + List.filled(260, u8(0)))
      == hex("0001 0000 0003 01 c1 01")
  })
}

test "a header that isn't Modbus closes the connection, once the frames before it are answered" {
  with_server(() => {
    header =
      each("0002 0001 0002 01", "0002 0000 0000 01", "0002 0000 0001 01", "0002 0000 0107 01")
    frame = "0001 0000 0002 01 07"
    reply = write_bytes("panel", hex("{frame} {header} {frame}"), 1s)
    expect reply.bytes() == hex("0001 0000 0003 01 87 01")
    expect reply.is_closed()
  })
}

test "a web browser gets no reply" {
  with_server(() => {
    reply =
      write_bytes("browser", "POST / HTTP/1.1\r\n\r\n".bytes + hex("0001 0000 0002 01 07"), 1s)
    expect reply.bytes() == []
    expect reply.is_closed()
  })
}

test "a header that isn't Modbus changes nothing, and nor does a write behind it" {
  with_server(() => {
    header = each("0001 0001 0002 01", "0001 0000 0001 01", "0001 0000 0107 01")
    expect write_bytes("stranger", hex(header) + write_frame, 1s).is_closed()
    expect holding("reader") == before_write
  })
}

test "a write that only partly arrives changes nothing" {
  with_server(() => {
    expect send("writer", write_frame[..write_frame.size - 2]) == []
    expect holding("reader") == before_write
    close("writer")
    expect holding("reader") == before_write
  })
}
