# Notes

## Rules that must always hold
1. A write that would touch only half of a value is refused.
2. No client ever reads a value that's half old and half new. All the values in one reply belong to one instant: one moisture reading, and one set of setpoints and mode.
3. A setpoint is never outside the limits that the mill configured.
4. A refused request changes nothing, not even the mode, and even if only one of its setpoints was at fault.
5. A write of whole setpoints or the mode within the limits is accepted, unless it covers the dosing rate and the mode would be automatic after it. It stores exactly what was sent, and leaves any other value alone, except as rule 7 says.
6. Every refusal carries the fitting exception code: 01 for a function, 02 for an address and 03 for a value.
7. In automatic, the dosing rate is always the need for the present moisture, target and flow, held within the mill's limits.
8. Going to manual without writing a rate never moves the rate, even if the same request changes the flow. In manual, only a write to the rate changes it. A stop counts as a write to the rate.
9. Once a stop has been confirmed, the dosing rate reads 0 until a later write sets a rate or goes to automatic, whatever the moisture, the target and the flow do. A stop lasts for one run of the server, so a restart ends it.
10. The stop button never changes the target or the flow, and letting it go changes nothing at all.
11. While the server has room, a connected panel's stop is answered, however long that panel has been silent.
12. Connections that have been silent for 15 seconds never keep a new panel out. A panel that polls at least every 2 seconds and reads its replies is never dropped to make room.

## Other rules
- The server carries out a request for any unit ID, including 0.
- A connection stays open after an exception. It's closed after a header that isn't accepted, or when a request runs out of time to arrive.
- A header's length may be 8 over Modbus's own limit, so that a write of 124 to 127 registers gets exception 03.
- Once a panel's unread replies have backed up, its later requests wait, even a stop. If it catches up, they're carried out, even over another panel's newer write. If it's disconnected first, they're dropped.
- A full server drops a panel whose unread replies have held it at one request for about 5 seconds, even with no newcomer.
- A connection's address makes no difference to whether it's let in or dropped.
- The status goes by the need as its registers show it. So a need that rounds to a limit has status 1, and so does one that's too large for its registers, if `--max-dosing` is 4294967.295.
- Unless it's fixed, the moisture follows the clock alone. The setpoints and the mode don't affect it.
- An option that's finer than its registers can hold is refused, not rounded. Extra zeros at its end are allowed.
- The last of a repeated option counts.
- The warning about `--min-dosing` is printed only by a server that gets as far as listening. If standard error is a full pipe, the server waits to print it before it serves.
- SIGTERM stops the server within 4 seconds, whatever the panels are doing, so long as standard error can be written.
