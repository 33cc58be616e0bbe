# Wheat Tempering Register Server

Before a flour mill grinds its wheat, it adds water and lets the grain rest. That's called tempering, and it toughens the bran so that it parts cleanly from the flour. How much water to add depends on how moist the wheat already is, and on how fast it's flowing.

This program is a Modbus TCP server for the control panels of a tempering line. A panel can read the wheat's moisture, and read or change the setpoints, which are the target moisture, the water dosing rate and the wheat flow. It can also have the server work out the rate automatically, or stop the water. The program makes the moisture up, and drives no real valve.

Modbus keeps numbers in 16-bit slots called registers, and most of these values take two. The server refuses any request that would touch only half of a value.

## Running it

You need two terminals, because the server keeps running in the first. Build it and start it there:

```sh
stet build
tmp/main --listen 127.0.0.1:5020 --min-target 14 --max-target 18 \
  --min-dosing 0 --max-dosing 1200 --fixed-moisture 12
```

Once it prints `listening on 127.0.0.1:5020`, paste this into the second. It plays a panel that doses 10000 kg/h of wheat automatically, from 12% moisture to 16%, and then stops the water.

```sh
python3 - <<'END'
import socket
panel = socket.create_connection(("127.0.0.1", 5020))

def ask(purpose, digits):
    request = bytes.fromhex(digits)
    # The header has a transaction ID, protocol ID 0, the length of the rest and a unit ID.
    header = bytes.fromhex(f"0001 0000 {len(request) + 1:04x} 01")
    panel.sendall(header + request)
    print(f"{purpose:24}", panel.recv(260)[len(header):].hex(" "))

ask("Set the target to 16%", "10 0000 0002 04 00027100")
ask("Set the flow to 10000", "10 0004 0002 04 00002710")
ask("Go to automatic", "06 0006 0001")
ask("Read the dosing rate", "03 0002 0002")
ask("Stop the water", "06 000a 0001")
ask("Read the dosing rate", "03 0002 0002")
ask("Write half of the target", "06 0001 0000")
END
```

It prints each reply:

```
Set the target to 16%    10 00 00 00 02
Set the flow to 10000    10 00 04 00 02
Go to automatic          06 00 06 00 01
Read the dosing rate     03 04 00 07 44 1e
Stop the water           06 00 0a 00 01
Read the dosing rate     03 04 00 00 00 00
Write half of the target 86 02
```

The requests and the replies are in hex. Each request begins with a function code, and then an address from the register map below.

- `10` is function 16, which writes several registers. After the address come a count of registers, a count of bytes and the value. `00027100` is 160000, which means 16%, and `00002710` is 10000. The reply repeats the address and the count of registers.
- `06` writes one register, and the reply repeats the request. Here it writes 1 to the mode at `0006`, and later to the stop button at `000a`.
- `03` reads registers, here the two that start at `0002`. The reply has a count of bytes, and then the value. `00 07 44 1e` is 476190, which means 476.19 L/h. After the stop, it's 0.
- `86 02` is a refusal. Its first byte is the function code plus hex `80`, and its second is exception 02, for an illegal address.

Press Ctrl-C in the first terminal when you're done.

### Options

`--listen` and the four limits on the target and the dosing rate are required. A setpoint may be exactly at a limit. Targets are in percent, and dosing rates are in liters an hour. Each setpoint starts at its lowest, unless you give `--start-target` or `--start-dosing`. **Setpoints aren't saved,** so a restart puts them back there, in manual.

The wheat flow starts at 0, and may go up to `--max-flow`, in whole kg/h (0 to 4294967295, by default 100000). The moisture drifts between 11% and 13%. For commissioning, `--fixed-moisture` (11 to 13) holds it still.

The server exits with 2 if an option is bad, and SIGTERM stops it cleanly.

Modbus has no sign-in, so anyone who can reach the address can change the mode, and the setpoints within the limits.

## The register map

A panel can only read the input registers, and can read or write the holding registers. Each value but the mode and the stop button is an unsigned 32-bit integer, with its **high word first** and each word's high byte first. Addresses count from 0, as they do on the wire.

| Registers | Value | One count is | Example |
|-|-|-|-|
| Input 0 and 1 | Moisture of the incoming wheat | 0.0001% | 123456 is 12.3456% |
| Input 2 and 3 | Water needed, in either mode | 0.001 L/h | 476190 is 476.19 L/h |
| Input 4 and 5 | Dosing rate in force, as in holding 2 and 3 | 0.001 L/h | 450000 is 450 L/h |
| Input 6 and 7 | Status | | 0 is manual. In automatic, 1 is a need within the dosing limits, 2 is one below them and 3 is one above them |
| Holding 0 and 1 | Target moisture | 0.0001% | 165000 is 16.5% |
| Holding 2 and 3 | Water dosing rate | 0.001 L/h | 450000 is 450 L/h |
| Holding 4 and 5 | Wheat flow | 1 kg/h | 10000 is 10000 kg/h |
| Holding 6 | Mode | | 0 is manual, and 1 is automatic |
| Holding 10 | Stop button | | Write 1 to stop the water. Writing 0 changes nothing, and it always reads as 0 |

Holding 7 to 9 aren't in the map, so the button is read or written only by itself.

| Function | What it accepts |
|-|-|
| 03, Read Holding Registers | Any run of whole values |
| 04, Read Input Registers | Any run of whole values |
| 06, Write Single Register | The mode or the stop button, which are the only values that are whole in one register |
| 16, Write Multiple Registers | Any run of whole values |

A refused request changes nothing, and gets the first of these exceptions that applies:

| Exception | When |
|-|-|
| 01, illegal function | It's any other function |
| 03, illegal data value | Its length or byte count is wrong, or its count of registers isn't 1 to 125 for a read or 1 to 123 for a write |
| 02, illegal data address | It reads or writes half of a value, or a register that isn't in the map |
| 03, illegal data value | A setpoint in it is outside the mill's limits, its value for the mode or the button isn't 0 or 1, it covers the dosing rate and the mode would be automatic after it, or it's a stop and `--min-dosing` is above 0 |

## Automatic dosing

The need is the rate of water that brings the wheat to its target. In L/h, it's flow × (target − moisture) / (100 − target), with both moistures in percent. It's rounded to the nearest count, with a half going up. It's 0 if the flow is 0 or the wheat is already at or above the target. Otherwise, a need that's too large for its registers, as at a target of 100%, counts as 4294967295.

In automatic, the dosing rate is the need, held within the dosing limits. It follows the moisture, the target and the flow with no further write. **A flow of 0 still gets `--min-dosing`,** with status 2 unless that's 0. Automatic dosing goes on from the last flow written, even when no panel is left.

Going back to manual keeps the rate that was in force just before that request, unless the same request writes a rate. In manual, only a write to the rate changes it.

## Stopping the water

Writing 1 to holding register 10 is a stop. From either mode, it sets the mode to manual and the dosing rate to 0, and counts as a write to the rate. The target and the flow stay as they are. Nothing latches, so writing a rate or going to automatic starts the water again.

**Don't let a panel write the rate, or automatic, as a matter of routine.** One that sends its mode on every poll, or writes back the setpoints that it read, undoes a stop. So does such a write that was sent before the stop and held up.

**The button only works with `--min-dosing 0`.** With any higher limit, a rate of 0 isn't allowed, so a stop gets exception 03 and the water keeps running. Such a server prints this once on standard error, before its listening line:

    warning: the stop button won't work, because --min-dosing is above 0

## Connections

While the server has room, it never closes a connection for silence, so a button may go unpressed for months. It may close one whose other end has vanished. A request has 10 seconds to arrive, and a panel whose unread replies have backed up is disconnected after a minute.

The machine's file descriptors and memory decide how many connections fit. With 1024 descriptors, that's 704. A full server lets a new connection in if any has been silent for 15 seconds, by dropping a silent one. It may drop any that has been silent for 5 seconds, that has taken that long over one request, or that hasn't yet sent a whole request. It never drops a panel that polls at least every 2 seconds and reads its replies. If none can be dropped, the newcomer is turned away with no reply. Dropping a connection changes neither a setpoint nor the mode.

Once thousands of replies have backed up, the server may see them being read only in steps of 64 KB or more. A panel that takes 5 seconds over such a step has taken that long over one request.

**The server can't tell a forgotten connection from a quiet button,** so when it's full it may drop a button that has been silent for 5 seconds. A panel should poll at least every 2 seconds, or else reconnect and send again a stop that wasn't confirmed.

## What's proved and what's only tested

In short, it's proved that every reply is the one that this page describes. No value is read or written by halves, no setpoint leaves its limits, and a refusal changes nothing. Automatic dosing follows the formula, and a stop keeps the water off until a panel starts it or the server restarts. Reading the command line's text, the registers' units, the time limits, who may stay connected and shutting down are only tested.

`stet prove --thorough` checks the proofs, and `stet test --thorough --scripts` runs the tests.

### What's proved

These hold for every connection, however its bytes are split:
- A header is accepted exactly when its protocol ID is 0 and its length is 2 to 262. Any other gets no reply, and nothing after it is carried out.
- A request takes just the bytes that its header says, and the next one starts right after them.
- A request is carried out only once all of it has arrived, and never twice. Nothing else reads or changes the setpoints or the mode.
- Until a read or a send fails, each request is carried out and gets one reply, in order. That has the request's transaction ID and unit ID, protocol ID 0 and the right length.

These hold for every request, from its function code to its last byte:
- It's refused exactly when the table of exceptions says so, with that exception, and then nothing changes. So no write touches half of a value.
- A read that isn't refused gets the whole, current values that it asked for. They all go by one set of setpoints and mode, and by one moisture: the fixed one, or else a reading that's taken once the request has arrived.
- The need, the status and the automatic dosing rate in a reply are exactly as described above, and that rate is within the dosing limits.
- A write that isn't refused is confirmed. Unless it's to the stop button, it stores exactly what was sent, and leaves a value that it doesn't cover alone, apart from an automatic rate. So going to manual without writing a rate never moves the rate.
- With `--min-dosing 0`, a stop leaves the mill in manual with a rate of 0. With any higher limit, it's refused.
- After a stop that isn't refused, the rate reads 0 in both the holding and the input registers, whatever the moisture, the target and the flow do. That lasts until the server carries out a write that sets a rate or goes to automatic, even one that was sent before the stop and held up.
- The button never changes the target or the flow, and letting it go changes nothing at all.
- No request can crash the code that answers it, or change the limits or the fixed moisture.

These hold for every command line, once its options have been read as numbers:
- There's one set of limits and starting values, and they're the ones that were given. So is any fixed moisture, and the server starts in manual with a flow of 0. A starting value is refused exactly when it's outside its limits.
- The setpoints are always within those limits.

It's also proved that the made-up moisture is from 11% to 13%. And by weight, the need is within half a count of the water that brings the wheat to its target, unless it's too large for its registers or the wheat is already wetter than that.

The proofs cover one run of the server. **A restart forgets a stop,** so with `--start-dosing` above 0 it starts the water again.

The proofs about connections start at the bytes that Stet's listener hands over, and end at the bytes that it's given to send. They don't say that a reply arrives, so a write whose connection fails may be stored without being confirmed. They also take it from Stet that requests from different panels take effect one at a time.

### What's only tested

Tests check these on examples, on generated cases or on the built server:
- The options' text is read as the right numbers, and `--max-flow` has the right default. Each start checks that no lowest is above its highest, and that each number fits its range.
- One count is worth what the register map says. The proofs go by counts, and not by percent, liters or kilograms.
- The listener serves each connection with the proved code and the configured starting values, and panels that act at once see each other's writes whole.
- Silence closes no connection while the server has room, and a full server drops the connections that this page describes.
- The server warns if `--min-dosing` is above 0.
- The time limits hold for a panel that stalls at any byte, trickles a request in or stops reading its replies. Other panels carry on meanwhile.
- The server shuts down on SIGTERM, and the moisture drifts.
