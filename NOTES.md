# Notes

README.md explains the words that are used here, under "The rules that members follow".

## Open questions
There are none.

## Rules that must always hold
1. A receiver never gives up on a missing packet. Until it arrives, a request for it is pending. Each
   request goes to a wider zone than the last, until it's the whole group that keeps being asked.
2. Hearing someone else ask postpones a member's own request, even one that's on its limit, and never
   brings it forward.
3. A holder that hears a repair, to any zone, doesn't send the answer that it had pending.
4. A lost final packet is noticed as soon as a status message reveals its number.
5. Nobody repairs a packet that they never received, or asks for one that they have.
6. No request or repair leaves its zone, and a repair goes only to a zone that its sender heard asked.
7. A duplicate that a member counts widens that window when it next adapts, up to its maximum,
   whichever packet, attempt and zone it was for. Rounds without any narrow it again, unless the
   repair came before that holder could have answered.
8. The source's window for answering is the exception, and never adapts. The source waits no longer
   than twice its distance from the asker whose request set the timer.
9. With `ask within`, a listener that loses a packet alone asks within the limit, and goes on asking
   at least that often until it arrives. A limit shortens the waits that are drawn, and never the
   window that they're drawn from. A limit that no timer reaches changes nothing.
10. The report tells what happened, and the same scenario and seed give the same report.

## Other rules that a user would notice
### Scenarios and runs
- A scenario has exactly one source, and nobody joins or leaves.
- A `drop` line looks at a message as it enters the link. `during` includes its start and not its
  end. Where lines overlap, the first that applies is used up. One that drops nothing is named on
  standard error. It counts a packet's messages together, whatever their zones, and never sees one at
  a link that leaves its zone.
- A run finishes when everyone has everything, no answer is pending, and only statuses are in flight.
- Time is counted in microseconds, and ends after 100 years. Things due at the same instant happen
  in the order that they were scheduled.

### Asking and answering
- A distance that hasn't been measured yet is taken to be 100 ms. So is the span of a zone in which
  nobody has been measured.
- A request to the whole group doubles a member's wait, unless it's heard within a round trip of the
  last one that did. The doubling stops at 64 times the first window, and the requests go on.
- A request that's heard starts a whole wait from that moment, which is no shorter than the last one
  as that was drawn. If the request neither doubles the wait nor moves the member outward, as when it's
  to a zone that the member has left, the wait has the same length again.
- When a request that's heard, to any zone, starts a limit again, the new limit ends at least a
  microsecond after the old timer. If the request itself reveals the loss, the limit just runs from then.
- A holder ignores a request that comes within a round trip of a repair, since the two may have
  crossed. If it was really a retry, or the repair's zone left the asker out, it has to try again.
- A pending answer keeps its time and zone when another request comes, even from a nearer member, and
  even at the source.

### Adapting
- Each window adapts to its own zone's messages alone, and attempts are numbered in each zone separately.
- A member's round of asking begins when it moves to that zone, or first hears that zone asked. So the
  four spans that it waits for the zone inside count toward a slow round, and it adapts to a zone's
  duplicates even if they made it skip that zone.
- A round that a member leaves before anyone has spoken in that zone doesn't adapt the window. It still
  counts as begun, so that packet's duplicates are counted, even if they come after the repair. They're
  kept for the next round that does adapt it.
- A member adapts to the duplicates that it hears, even if it sent none of them. Members can't see
  losses, so their count can differ from the report's where one sender missed another's message.
- Each duplicate in the count that's used widens a window by an eighth, up to double. With none, it
  narrows by an eighth, or by half if the round was slow, which means that nobody spoke for 8 distances.
  Its width stays between 1 and 1,000 distances.
- A repair came before a holder could have answered if it came less than one distance to the asker
  after the request. That and slowness are judged on a burst's first packet.

### The report
- A name appears under Asked or Repaired once for each message that it sent.
- A retry is a duplicate if it crosses an earlier message, as when two members' retries cross.
  Messages to different zones are compared too, so long as the earlier one reached the later's sender.
