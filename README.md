# Wheat Tempering Register Server

A Modbus TCP server for a flour mill's wheat moisture reading and water dosing setpoints.
It refuses any request that would touch half of a two-register value. The moisture is made up.

## Running it

    stet build
    tmp/main --listen 127.0.0.1:5020 --min-target 14 --max-target 18 --min-dosing 0 --max-dosing 1200

The four limits are required, and both ends are allowed. Targets are in percent, and dosing rates in liters an hour. Each setpoint starts at its lowest, unless you give `--start-target` or `--start-dosing`. **Setpoints aren't saved,** so a restart puts them back there. A bad option exits with 2, and SIGTERM stops the server cleanly.

Modbus has no sign-in, so anyone who can reach the address can change the setpoints within the limits.

This sets the target to 16.5% and the dosing rate to 450 L/h, reads them back, and then tries to write a single register:

```sh
python3 - <<'END'
import socket
panel = socket.create_connection(("127.0.0.1", 5020))
for request in ["0001 0000 000f 01  10 0000 0004 08 00028488 0006ddd0",
                "0002 0000 0006 01  03 0000 0004",
                "0003 0000 0006 01  06 0001 0000"]:
    panel.sendall(bytes.fromhex(request))
    print(panel.recv(260)[7:].hex(" "))
END
```
```
10 00 00 00 04
03 08 00 02 84 88 00 06 dd d0
86 02
```

## The register map

Each value is an unsigned 32-bit integer, with its **high word first** and each word's high byte first. Addresses count from 0, as they do on the wire.

| Registers | Value | One count is | Example |
|-|-|-|-|
| Input 0 and 1 | Moisture of the incoming wheat | 0.0001% | 123456 is 12.3456% |
| Holding 0 and 1 | Target moisture | 0.0001% | 165000 is 16.5% |
| Holding 2 and 3 | Water dosing rate | 0.001 L/h | 450000 is 450 L/h |

| Function | What it accepts |
|-|-|
| 03, Read Holding Registers | Either setpoint, or both |
| 04, Read Input Registers | The moisture |
| 06, Write Single Register | Nothing, since one register is always half of a value |
| 16, Write Multiple Registers | Either setpoint, or both |

A refused request changes nothing, and gets the first of these exceptions that applies:

| Exception | When |
|-|-|
| 01, illegal function | It's any other function |
| 03, illegal data value | Its length or byte count is wrong, or its count of registers isn't 1 to 125 for a read or 1 to 123 for a write |
| 02, illegal data address | It reads or writes half of a value, or a register that isn't in the map |
| 03, illegal data value | A setpoint in it is outside the mill's limits |

## What's proved

For every connection, however its bytes are split:
- A header is accepted exactly when its protocol ID is 0 and its length is 2 to 262. Any other gets no reply, and nothing after it is carried out.
- A request takes just the bytes that its header says, and the next one starts right after them.
- A request is carried out only once all of it has arrived, and never twice. Nothing else reads or changes the setpoints.
- Until a read or a send fails, each request is carried out and gets one reply, in order. That has the request's transaction ID and unit ID, protocol ID 0 and the right length.

For every request, from its function code to its last byte:
- It's refused exactly when the table above says so, with that exception, and then nothing changes. So no write touches half of a value.
- Any other read gets the whole, current values that it asked for.
- Any other write stores exactly what was sent, and leaves a setpoint that it doesn't cover alone.
- Answering it can't crash the server, or change the limits.

For every command line, once its options have been read as numbers:
- There's one set of limits and starting values, and they're the ones that were given. A starting value is refused exactly when it's outside its limits.
- The setpoints are always within those limits.

It's also proved that the moisture is from 11% to 13%.

The proofs about connections start at the bytes that Stet's listener hands over, and end at the bytes that it's given to send. They don't say that a reply arrives, so a write whose connection fails may be stored without being confirmed. They also take it from Stet that requests from different panels take effect one at a time.

## What's only tested

- Reading the options' text as numbers. That a lowest isn't above its highest, and that each number fits its range, is checked at each start.
- What one count is worth in the register map. The proofs would still hold if it were ten times too much.
- That the listener serves each connection with the proved code and the configured starting values, and that panels acting at once see each other's writes whole.
- The time limits, for a panel that's silent, stalls at any byte, trickles a request in or stops reading its replies, and that other panels carry on meanwhile.
- Shutting down, and the moisture's drift.
