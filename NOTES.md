# Notes

## Open questions
- **Should a full server keep a connection that has never sent anything?** The rule is that it drops no idle panel, as it behaves today. But today it may drop such a connection for a new one, and that's unchanged. Keeping those too (`evict_when_full: :never` in src/talk.stet) would let silent connections shut out real panels for 10 minutes.

## Rules that must always hold
1. A write that would touch only half of a value is refused.
2. No client ever reads a value that's half old and half new. All the values in one reply belong to one instant: one moisture reading, and one set of setpoints and mode.
3. A setpoint is never outside the limits that the mill configured.
4. A refused request changes nothing, not even the mode, and even if only one of its setpoints was at fault.
5. A write of whole values within the limits is accepted, unless it covers the dosing rate and the mode would be automatic after it. It stores exactly what was sent, and leaves any other value alone, except as rule 7 says.
6. Every refusal carries the fitting exception code: 01 for a function, 02 for an address and 03 for a value.
7. In automatic, the dosing rate is always the need for the present moisture, target and flow, held within the mill's limits.
8. Going to manual without writing a rate never moves the rate, even if the same request changes the flow. In manual, only a write to the rate changes it.

## Other rules
- A read of half of a value is refused with exception 02, and so is function 06 on half of a value.
- A restart begins from the command line, in manual. Nothing is saved.
- The status goes by the need as its registers show it. So a need that rounds to a limit has status 1, and so does one that's too large for its registers, if `--max-dosing` is 4294967.295.
- The server answers to every unit ID, including 0, and repeats it in the reply.
- A connection's requests are answered in order, and it stays open after an exception.
- A header whose protocol ID isn't 0, or whose length isn't 2 to 262, closes the connection with no reply. That's 8 over Modbus's limit, so that a write of 124 to 127 registers gets exception 03.
- A connection is closed after 10 minutes of silence, or if one request takes over 10 seconds to arrive. A request that only partly arrived changes nothing.
- A panel that stops reading its replies holds up no other panel. Once its replies have backed up, its later requests wait, and after a minute of that it's disconnected and they're dropped.
- A write that had to wait is carried out, even over another panel's newer one.
- A full server drops no idle panel for a new one. A connection counts as a panel once it has sent a request.
- SIGTERM stops the server within 4 seconds, whatever the panels are doing.
- The moisture follows the clock alone, unless `--fixed-moisture` holds it still. The setpoints and the mode don't affect it.
- An option that's finer than its registers can hold is refused, not rounded. Extra zeros at its end are allowed.
- The last of a repeated option counts.
