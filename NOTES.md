# Notes

## Open questions
- SPEC.md says that hearing a request postpones a node's own. If each of fifty requests that crossed
  in flight doubled the wait, one lost repair would stall a branch for minutes. So the first request
  of a round lengthens the wait, and others within a round trip only restart it. Is that meant?
- SPEC.md doesn't define redundant traffic. A retry after a loss is needed, so the report doesn't
  call it a duplicate. Nor does it count a retry that only came because the answer was slow, though
  that one was needless: a receiver 20 minutes away, whose distance is still a guess, asks 69 times
  for one repair, with no duplicates. Should the report count those?
- SPEC.md doesn't say how far timers may adapt. After many shared losses, a receiver that loses a
  packet alone waits long, since it can't know that nobody else will ask. After the losses in
  examples/thousand.txt, one took 22 s to recover, where a shared loss takes under 0.2 s. A lower
  limit on the window would shorten that, and let more duplicates through. Is the balance right?
- SPEC.md speaks of "the source", so a scenario has exactly one, and nobody joins or leaves.

## Rules that must always hold
1. A receiver never gives up on a missing packet: until it arrives, a request for it is pending.
2. Hearing someone else ask postpones my own request, and never brings it forward.
3. A holder that hears a repair doesn't send the answer that it had pending.
4. A lost final packet is noticed as soon as a status message reveals its number.
5. Nobody repairs a packet that they never received, or asks for one that they have.
6. Duplicates spread the timers out, and rounds without any draw them in again.
7. The report tells what happened, and the same scenario and seed give the same report.

## Other rules that a user would notice
- A distance that hasn't been measured yet is taken to be 100 ms.
- A request's wait stops doubling at 64 times its first window, and the requests go on.
- A holder ignores a request that comes within a round trip of a repair, since the two may have
  crossed. If it was really a retry, the asker has to try again.
- A window at most doubles or halves in a round, and a burst of losses counts as one round. Its
  width stays between 1 and 1,000 distances.
- A member counts a message as a duplicate if it comes within a round trip of the round's first, and
  its attempt is no higher. A request counts even if it arrives after the repair. Members can't see
  losses, so their count can differ from the report's where one sender missed another's message.
- A round with no duplicates narrows the window by an eighth, or by half if nobody spoke for 8
  distances. A member adapts to the duplicates that it hears, even if it sent none of them.
- A `drop` rule looks at a message as it enters the link. `during` includes its start and not its
  end. Where rules overlap, the first that applies is used up. One that drops nothing is named on
  standard error.
- A name appears under Asked or Repaired once for each message that it sent.
- A run finishes when everyone has everything, no answer is pending, and only statuses are in flight.
- Time is counted in microseconds, and ends after 100 years. Things due at the same instant happen
  in the order that they were scheduled.
