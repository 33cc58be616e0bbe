# Notes

## Rules that must always hold
1. A write that would touch only half of a value is refused.
2. No client ever reads a value that's half old and half new. All the values in one reply belong to one instant: one moisture reading, and one set of setpoints and mode.
3. A setpoint is never outside the limits that the mill configured.
4. A refused request changes nothing, not even the mode, and even if only one of its setpoints was at fault.
5. A write of whole setpoints or the mode within the limits is accepted, unless it covers the dosing rate and the mode would be automatic after it. It stores exactly what was sent, and leaves any other value alone, except as rule 7 says.
6. Every refusal carries the fitting exception code: 01 for a function, 02 for an address and 03 for a value.
7. In automatic, the dosing rate is always the need for the present moisture, target and flow, held within the mill's limits.
8. Going to manual without writing a rate never moves the rate, even if the same request changes the flow. In manual, only a write to the rate changes it. A stop counts as a write to the rate.
9. Once a stop has been confirmed, the dosing rate reads 0 until a later write sets a rate or goes to automatic, whatever the moisture, the target and the flow do. A stop lasts for one run of the server, so a restart ends it.
10. The stop button never changes the target or the flow, and letting it go changes nothing at all.
11. While the server has room, a connected panel's stop is answered, however long that panel has been silent.
12. Connections that have been silent for 15 seconds never keep a new panel out. A panel that polls at least every 2 seconds and reads its replies is never dropped to make room.

## Other rules
- A read of half of a value is refused with exception 02, and so is function 06 on half of a value.
- A stop never goes below `--min-dosing`, and nor does a flow of 0 in automatic. If that limit is above 0, a stop gets exception 03 and changes nothing.
- The warning about `--min-dosing` is printed only by a server that gets as far as listening. It comes first, so if standard error is a full pipe, the server waits for that before it serves.
- Automatic dosing goes on from the last flow written, even when no panel is left.
- A restart begins from the command line, in manual. Nothing is saved.
- The status goes by the need as its registers show it. So a need that rounds to a limit has status 1, and so does one that's too large for its registers, if `--max-dosing` is 4294967.295.
- The server answers to every unit ID, including 0, and repeats it in the reply.
- A connection's requests are answered in order, so a stop waits behind its own panel's earlier requests. The connection stays open after an exception.
- A header whose protocol ID isn't 0, or whose length isn't 2 to 262, closes the connection with no reply. That's 8 over Modbus's limit, so that a write of 124 to 127 registers gets exception 03.
- Silence between requests, or before the first, closes a connection only when the server is full. One whose other end has vanished may still be closed.
- A connection is closed if one request takes over 10 seconds to arrive. A request that only partly arrived changes nothing.
- A panel that stops reading its replies holds up no other panel. Once its replies have backed up, its later requests wait, and after a minute of that it's disconnected and they're dropped. Whenever the server is full, that happens once its replies have held it at one request for about 5 seconds, even with no newcomer.
- A write that had to wait is carried out, even over another panel's newer one.
- Nothing latches. A rate, or a switch to automatic, starts the water again after a stop, even if it was held up from before the stop or is a panel's routine write.
- A full server may drop any connection that has been silent for 5 seconds, that has taken that long over one request, or that hasn't yet sent a whole request. If none can be dropped, the newcomer is turned away with no reply.
- A connection's address makes no difference to whether it's let in or dropped.
- Dropping a connection changes neither a setpoint nor the mode.
- SIGTERM stops the server within 4 seconds, whatever the panels are doing, so long as standard error can be written.
- The moisture follows the clock alone, unless `--fixed-moisture` holds it still. The setpoints and the mode don't affect it.
- An option that's finer than its registers can hold is refused, not rounded. Extra zeros at its end are allowed.
- The last of a repeated option counts.
