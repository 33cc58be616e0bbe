# Reviews

## 2027-01-06, at f6d369e (with the stop button)

**No bug was found.** All of this was tried on the built server, over real sockets:
- 300,000 random requests, under 60 sets of limits, against a separate model of README.md. They included half values, both sides of each limit, wrong lengths, both modes and the button. Every reply matched.
- First frames under every transaction ID, frames that look like HTTP, TLS or STUN, and bad headers.
- About 50 odd command lines, with exponents, commas, too many places, huge numbers and repeats. None was misread.
- A stop followed at once by a close, a reset or junk, and stops while 24 panels flooded the server. Each took effect.
- The limits of 10 seconds, a minute and 10 minutes, in real time, and 10 minutes of the moisture's drift.
- A full server, a flood of silent connections, 20 million requests on one connection, a restart, and SIGTERM while busy (3.5 seconds).

No third-party Modbus client was tried.

### For the owner to decide
Each of these follows from a rule in README.md or NOTES.md, but leaves water running that an operator wanted off. The worst is first. The options are README.md's unless others are given.

1. **Should a stop work with `--min-dosing` above 0?** With `--min-dosing 50` and a rate of 450 L/h, `06 000a 0001` gets `86 03`, and the rate stays at 450. Nothing warns of that beforehand: the server starts with no warning, and the button can be read and let go as usual. This is NOTES.md's open question.
2. **Should a restart undo a stop?** With `--start-dosing 450`, a stop is confirmed and the rate reads 0. After a restart with the same options it reads 450 L/h, though nobody wrote it. NOTES.md says that nothing is saved, but its rule 9 makes no exception for a restart. Without `--start-dosing`, the water stays off.
3. **Should a write that was sent before a stop undo it?** One panel sends 100,000 reads and then a rate of 450 L/h, and reads no reply. Another panel's stop is confirmed. When the first catches up, the rate is 450 again. That didn't happen with 10,000 reads, but it also takes only one write whose last byte is held up, which was tried for 5 seconds.
4. **Should a full server make room for a stop?** With 1024 file descriptors, 704 connections that have each sent one read fill it. A new connection from the same address is closed with no reply to its stop, and idle ones keep their places for 10 minutes. One from another address did get in. So a panel that leaks connections can shut out its own button.
5. **Should a flow of 0 get water in automatic?** With `--min-dosing 50` and no wheat, the rate is 50 L/h with status 2. By question 1, no write can turn that off.

One small thing that NOTES.md doesn't mention: a full server also dropped a new connection that had sent just 3 bytes of its first request in 6.5 seconds.

## 2027-01-06, at e34c3a6 (the same code, where the first review didn't look)

**No bug was found.** All of this was tried on the built server, over real sockets:
- 1.7 million requests that don't cover holding 10, from every start address and in both modes, against a build from before the stop button. Every reply was the same.
- 500,000 reads in automatic while the moisture drifted. In each, the need, the rate and the status fitted that reply's moisture.
- 400 random command lines, with their numbers spelled in several ways. Each limit held to the last count.
- A stop as a first frame, split at 7 places (6 of them under every transaction ID), and frames with HTTP, TLS or STUN inside them.
- Up to 200,000 requests at once, followed by a half close, half a frame or a bad header. No reply was lost.
- Ten minutes of packets that each end inside a frame, and a stop that begins just before the 10 minutes of silence are up.
- Pausing the process for 2 seconds to 10 minutes with stops on their way, and a stop just before SIGTERM. Each was confirmed.
- IPv6, `localhost`, bad addresses, a second copy on the port, quick restarts and other signals.
- 300 panels that flood it and never read, with 16 MB of memory, and 90,000 connections that were reset. Nothing leaked.

A step in the system's clock wasn't tried, and still no third-party Modbus client has been.

### For the owner to decide
The five questions above are still open. These follow from the rules too, and the worst is first. The options are README.md's, with `--fixed-moisture 12` where exact rates are given.

6. **Should a button's connection be closed for silence?** A panel that only sends when it's pressed connects, and is left for 610 seconds. Its stop is then sent without an error, but gets no reply, and the rate stays at 476.19 L/h. So such a panel has to poll, or reconnect and send the stop again. NOTES.md has the limit of 10 minutes, but README.md doesn't give it.
7. **Should a panel's routine write undo a stop?** One panel reads the setpoints, and another stops the water. The first changes just the target, and writes all three back in one request. That's confirmed, and the rate is 450 L/h again. A panel that sends its mode switch on every poll does the same in automatic. The ticket says that nothing latches, but in neither case did an operator ask for water.
8. **Should automatic dosing go on when no panel is left?** A panel writes a flow of 10000 kg/h and goes to automatic, and then its connection is lost. Two minutes later the rate still follows that flow, with status 1. No register shows that the flow is stale.
9. **Should a write for another unit ID be carried out?** A flow of 20000 sent to unit 17 is confirmed, and takes the automatic rate from 538.922 to 1077.844 L/h. So a panel that's meant for another device, and is given this address, changes the water and gets no exception.
10. **Should a stop wait behind its own panel's reads?** A panel sends 100,000 reads and then a stop, and reads no reply. The stop is never carried out, as NOTES.md says. If the panel closes its connection right after sending, 700 reads are enough to lose the stop, though 500 aren't. Neither stop was confirmed.

One small thing, which is the server library's way of stopping: if standard error is a pipe that's full, SIGTERM on a full server takes 5.6 seconds, and not NOTES.md's 4. The full pipe didn't hold up a panel's stop.
