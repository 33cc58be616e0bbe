# Notes

## Open questions
- **May a client read half of a value?** SPEC.md only refuses half writes. But a client that read the two halves in two requests could get one old and one new, so half reads are refused too, with exception 02.
- **Can Write Single Register (06) ever succeed?** SPEC.md asks for the function, but one register is always half of a value. So the server knows the function, and refuses each use of it with exception 02, not 01.
- **Should setpoints outlast a restart?** SPEC.md doesn't speak of saving, so they don't. Each start begins from the values that the mill configured.

## Rules that must always hold
1. A write that would touch only half of a value is refused.
2. No client ever reads a value that's half old and half new.
3. A setpoint is never outside the limits that the mill configured.
4. A refused request changes nothing, even if only one of its setpoints was at fault.
5. A write of whole setpoints within the limits is accepted. It stores exactly what was sent, and leaves any other setpoint alone.
6. Every refusal carries the fitting exception code: 01 for a function, 02 for an address and 03 for a value.
