# Notes

## Open questions
- SPEC.md says that hearing a request postpones a node's own. If each of fifty requests that crossed
  in flight doubled the wait, one lost repair would stall a branch for minutes. So the first request
  of a round lengthens the wait, and its duplicates only restart it. Is that what's meant?
- SPEC.md doesn't define redundant traffic. A retry after a loss is needed, so the report doesn't
  call it a duplicate. README.md says what is counted.
- SPEC.md speaks of "the source", so a scenario has exactly one, and nobody joins or leaves.

## Rules that must always hold
1. A receiver never gives up on a missing packet: until it arrives, a request for it is pending.
2. Hearing someone else ask postpones my own request, and never brings it forward.
3. A holder that hears a repair doesn't send the answer that it had pending.
4. A lost final packet is noticed as soon as a status message reveals its number.
5. Nobody repairs a packet that they never received, or asks for one that they have.
6. Duplicates spread the timers out, and rounds without any draw them in again.
7. The report tells what happened, and the same scenario and seed give the same report.
