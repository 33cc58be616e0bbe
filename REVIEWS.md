# Reviews

## 2027-01-06, at f6d369e (with the stop button)

**No bug was found.** All of this was tried on the built server, over real sockets:
- 300,000 random requests, under 60 sets of limits, against a separate model of README.md. They included half values, both sides of each limit, wrong lengths, both modes and the button. Every reply matched.
- First frames under every transaction ID, frames that look like HTTP, TLS or STUN, and bad headers.
- About 50 odd command lines, with exponents, commas, too many places, huge numbers and repeats. None was misread.
- A stop followed at once by a close, a reset or junk, and stops while 24 panels flooded the server. Each took effect.
- The limits of 10 seconds, a minute and 10 minutes, in real time, and 10 minutes of the moisture's drift.
- A full server, a flood of silent connections, 20 million requests on one connection, a restart, and SIGTERM while busy (3.5 seconds).

No third-party Modbus client was tried.

### For the owner to decide
Each of these follows from a rule in README.md or NOTES.md, but leaves water running that an operator wanted off. The worst is first. The options are README.md's unless others are given.

1. **Should a stop work with `--min-dosing` above 0?** With `--min-dosing 50` and a rate of 450 L/h, `06 000a 0001` gets `86 03`, and the rate stays at 450. Nothing warns of that beforehand: the server starts with no warning, and the button can be read and let go as usual. This is NOTES.md's open question.
2. **Should a restart undo a stop?** With `--start-dosing 450`, a stop is confirmed and the rate reads 0. After a restart with the same options it reads 450 L/h, though nobody wrote it. NOTES.md says that nothing is saved, but its rule 9 makes no exception for a restart. Without `--start-dosing`, the water stays off.
3. **Should a write that was sent before a stop undo it?** One panel sends 100,000 reads and then a rate of 450 L/h, and reads no reply. Another panel's stop is confirmed. When the first catches up, the rate is 450 again. That didn't happen with 10,000 reads, but it also takes only one write whose last byte is held up, which was tried for 5 seconds.
4. **Should a full server make room for a stop?** With 1024 file descriptors, 704 connections that have each sent one read fill it. A new connection from the same address is closed with no reply to its stop, and idle ones keep their places for 10 minutes. One from another address did get in. So a panel that leaks connections can shut out its own button.
5. **Should a flow of 0 get water in automatic?** With `--min-dosing 50` and no wheat, the rate is 50 L/h with status 2. By question 1, no write can turn that off.

One small thing that NOTES.md doesn't mention: a full server also dropped a new connection that had sent just 3 bytes of its first request in 6.5 seconds.
