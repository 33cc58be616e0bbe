# Notes

## Open questions
- **May a client read half of a value?** SPEC.md only refuses half writes. But a client that read the two halves in two requests could get one old and one new, so half reads are refused too, with exception 02.
- **Can Write Single Register (06) ever succeed?** SPEC.md asks for the function, but one register is always half of a value. So the server knows the function, and refuses each use of it with exception 02, not 01.
- **Should setpoints outlast a restart?** SPEC.md doesn't speak of saving, so they don't. Each start begins from the values that the mill configured, and a panel sees only a dropped connection. With README.md's example options, a restart sets the dosing rate to 0.
- **Should a write that had to wait still be carried out?** If a panel stops reading its replies and then catches up within the minute, its waiting writes are stored, even over another panel's newer ones. It takes thousands of unread replies. A shorter limit would narrow the gap, but cut off slow panels sooner.
- **Should a full server drop an idle panel for a new one?** It doesn't, so a panel that polls seldom keeps its place. But one that opens connections and never closes them can shut out new ones until its own have been silent for 10 minutes.
- **Should an option that's given twice be refused?** The last one counts, with no warning, so a second `--max-dosing` can raise the limit.

## Rules that must always hold
1. A write that would touch only half of a value is refused.
2. No client ever reads a value that's half old and half new.
3. A setpoint is never outside the limits that the mill configured.
4. A refused request changes nothing, even if only one of its setpoints was at fault.
5. A write of whole setpoints within the limits is accepted. It stores exactly what was sent, and leaves any other setpoint alone.
6. Every refusal carries the fitting exception code: 01 for a function, 02 for an address and 03 for a value.

## Other rules
- The server answers to every unit ID, including 0, and repeats it in the reply.
- A connection's requests are answered in order, and it stays open after an exception.
- A header whose protocol ID isn't 0, or whose length isn't 2 to 262, closes the connection with no reply. That's 8 over Modbus's limit, so that a write of 124 to 127 registers gets exception 03.
- A connection is closed after 10 minutes of silence, or if one request takes over 10 seconds to arrive. A request that only partly arrived changes nothing.
- A panel that stops reading its replies holds up no other panel. Once its replies have backed up, its later requests wait, and after a minute of that it's disconnected and they're dropped.
- SIGTERM stops the server within 4 seconds, whatever the panels are doing.
- The moisture follows the clock alone. The setpoints don't affect it.
- An option that's finer than its registers can hold is refused, not rounded. Extra zeros at its end are allowed.
