# Reviews

## 2027-01-06, at f6d369e (with the stop button)

**No bug was found.** All of this was tried on the built server, over real sockets:
- 300,000 random requests, under 60 sets of limits, against a separate model of README.md. They included half values, both sides of each limit, wrong lengths, both modes and the button. Every reply matched.
- First frames under every transaction ID, frames that look like HTTP, TLS or STUN, and bad headers.
- About 50 odd command lines, with exponents, commas, too many places, huge numbers and repeats. None was misread.
- A stop followed at once by a close, a reset or junk, and stops while 24 panels flooded the server. Each took effect.
- The limits of 10 seconds, a minute and 10 minutes, in real time, and 10 minutes of the moisture's drift.
- A full server, a flood of silent connections, 20 million requests on one connection, a restart, and SIGTERM while busy (3.5 seconds).

No third-party Modbus client was tried.

### What the owner decided
The review found five ways to leave water running that an operator wanted off. All are settled, and NOTES.md has the rules.

1. A stop is refused with `--min-dosing` above 0. That stays, and the server now warns of it as it starts.
2. A restart ends a stop. That stays.
3. A write that was sent before a stop, and held up, undoes it. That stays.
4. Idle connections could fill the server and shut out a stop. A full server now drops a silent one.
5. A flow of 0 gets `--min-dosing` in automatic. That stays.

## 2027-01-06, at e34c3a6 (the same code, where the first review didn't look)

**No bug was found.** All of this was tried on the built server, over real sockets:
- 1.7 million requests that don't cover holding 10, from every start address and in both modes, against a build from before the stop button. Every reply was the same.
- 500,000 reads in automatic while the moisture drifted. In each, the need, the rate and the status fitted that reply's moisture.
- 400 random command lines, with their numbers spelled in several ways. Each limit held to the last count.
- A stop as a first frame, split at 7 places (6 of them under every transaction ID), and frames with HTTP, TLS or STUN inside them.
- Up to 200,000 requests at once, followed by a half close, half a frame or a bad header. No reply was lost.
- Ten minutes of packets that each end inside a frame, and a stop that begins just before the 10 minutes of silence are up.
- Pausing the process for 2 seconds to 10 minutes with stops on their way, and a stop just before SIGTERM. Each was confirmed.
- IPv6, `localhost`, bad addresses, a second copy on the port, quick restarts and other signals.
- 300 panels that flood it and never read, with 16 MB of memory, and 90,000 connections that were reset. Nothing leaked.

A step in the system's clock wasn't tried, and still no third-party Modbus client has been.

### What the owner decided
These are settled too.

6. A button's connection was closed after 10 minutes of silence, and its next stop was lost. Silence now closes nothing while the server has room.
7. A panel's routine write of the rate, or of automatic, undoes a stop. That stays, and README.md warns of it.
8. Automatic dosing goes on from the last flow when no panel is left. That stays.
9. A write for any unit ID is carried out. That stays.
10. A stop waits behind its own panel's earlier requests, and can be lost with them, unconfirmed. That stays.
11. SIGTERM took 5.6 seconds on a full server whose standard error was a full pipe. Its 4 seconds hold only while standard error can be written.
