# Notes

## Open questions
- A duplicate only counts once the member has begun a round for that packet. Does that include a round
  that it left before anyone spoke, as when a repair overtakes all the requests? Here it does, so the
  duplicates that come afterward widen the window when it next adapts.
- A pending answer keeps its time when a nearer member asks too, even at the source. So "the asker" in
  rule 13 is the one whose request set the timer. Should a nearer one bring the answer forward?

## Rules that must always hold
1. A receiver never gives up on a missing packet: until it arrives, a request for it is pending.
2. Hearing someone else ask postpones my own request, even on its limit, and never brings it forward.
3. A holder that hears a repair doesn't send the answer that it had pending.
4. A lost final packet is noticed as soon as a status message reveals its number.
5. Nobody repairs a packet that they never received, or asks for one that they have.
6. A duplicate that a member counts widens that window when it next adapts, up to its maximum,
   whichever packet, attempt and zone it was for. Only the source's window for answering is excepted.
   Rounds without any narrow it again, unless the repair came before that holder could have answered.
   A limit shortens the waits that are drawn, and never the window that they're drawn from.
7. The report tells what happened, and the same scenario and seed give the same report.
8. No request or repair leaves its zone, and a repair goes only to a zone that its sender heard asked.
9. Zones never strand a packet: a member that still lacks it moves outward with each request, and
   then keeps asking the whole group.
10. A scenario without zones or a limit prints exactly what it did before there were zones, for every
    seed, except where today's rules for adapting differ. It's no slower.
11. With `ask within`, a listener that loses a packet alone asks within the limit, and goes on asking
    at least that often until it arrives.
12. A scenario without `ask within` prints exactly what it did before there were limits, for every
    seed, with the same exception. A limit that no timer reaches changes nothing.
13. The source never waits longer than twice its distance from the asker to answer.

## Other rules that a user would notice
- A scenario has exactly one source, and nobody joins or leaves.
- A distance that hasn't been measured yet is taken to be 100 ms. So is the span of a zone in which
  nobody has been measured.
- A member asks its smallest zone first, and never moves inward. Once a zone has been asked, it moves
  to the one just outside, and waits four spans of the first plus a first wait for the second.
- Only a request to the whole group doubles a wait, and only the first of a round. Others within a
  round trip of it just restart the wait, as does a request to a zone that the member has left.
- A request's wait stops doubling at 64 times its first window, and the requests go on.
- Every request that's heard for a missing packet, to any zone, starts its limit again. The new limit
  ends at least a microsecond after the old timer. If the request itself reveals the loss, the limit
  runs from then. A wait that restarts has the length that was drawn.
- A holder ignores a request that comes within a round trip of a repair, since the two may have
  crossed. If it was really a retry, or the repair's zone left the asker out, it has to try again.
- A pending answer keeps its time and zone when another request comes. A repair to any zone cancels it.
- A member has a request window and a repair window for each of its zones. Each adapts to that zone's
  messages alone, and attempts are numbered in each zone separately. A round doesn't adapt a window if
  the member moves on, or its answer is canceled, before anyone has spoken in that zone. Duplicates
  that were counted meanwhile are kept for the next one that does.
- A member's round in a zone begins when it moves to that zone, or first hears that zone asked. So the
  four spans that it waits for the zone inside count toward a slow round, and it adapts to a zone's
  duplicates even if they made it skip that zone.
- A window at most doubles or halves in a round, and a burst of losses counts as one round. Its
  width stays between 1 and 1,000 distances, though after many shared losses that can make a receiver
  wait long for a packet that it lost alone, unless there's an `ask within` line.
- The report doesn't call a retry a duplicate of what it follows, even if the answer was only slow.
  It does compare messages to different zones, so long as the earlier one reached the later's sender.
- A member counts a duplicate request even if it comes after the repair. Members can't see losses, so
  their count can differ from the report's where one sender missed another's message.
- Each duplicate in the count that's used widens a window by an eighth.
- A round with no duplicates narrows the window by an eighth, or by half if nobody spoke for 8
  distances. A member adapts to the duplicates that it hears, even if it sent none of them.
- With no duplicates, a holder's window stays as it is if the round's first repair came less than one
  distance to the asker after the request. That and slowness are judged on a burst's first packet.
- A `drop` rule looks at a message as it enters the link. `during` includes its start and not its
  end. Where rules overlap, the first that applies is used up. One that drops nothing is named on
  standard error. It counts a packet's messages together, whatever their zones, and never sees one at
  a link that leaves its zone.
- A `zone` line comes after the line that declares its name. Its members are counted at the end.
- A name appears under Asked or Repaired once for each message that it sent.
- A run finishes when everyone has everything, no answer is pending, and only statuses are in flight.
- Time is counted in microseconds, and ends after 100 years. Things due at the same instant happen
  in the order that they were scheduled.
