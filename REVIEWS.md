# Reviews

## 2027-01-08, at 08af959, after `ask within`

**No bug was found.** Five gaps that README.md or NOTES.md names could hurt a user, and are below.

### What was tried
- 4,000 generated trees, with nested zones, every kind of drop, links from 1us to 300ms, and no limit
  or one from 1ms to 500ms. A separate checker read each trace for the announced times, the limit and
  the order of zones. For 3,902 of them it also replayed the flooding, to check crossings, drops,
  duplicates and recoveries, and ran `--until` at the end and before it. In the other 98, two messages
  met a `drop` line at the same instant, which the checker couldn't put in order.
- The 545 without a limit printed the same as the build from before the ticket, and as with a 100h limit.
- The 16 given cases, and README.md's figures for branch.txt, zones.txt and alone.txt.
- About 50 odd inputs: times at each bound, malformed and repeated lines, keywords as names, a byte
  order mark, CRLF, bad UTF-8, a line cut short, an empty file, and the report piped back in.
- A burst of 200,000 losses, 50,000 nested zones, 200 equally distant listeners, and a million packets
  with `--trace` and `--details`. Each took about 2 s or less.

### For the owner to decide
1. **After lone losses, a shared loss takes 7 s and draws 11,198 requests, with `ask within 500ms`.**
   This is the ticket's example in the opposite order:

       sed 's/studio to hub/hub to home900/; s/hub to home500/studio to hub/' examples/alone.txt | tmp/mend -

   Twelve lone losses widen every holder's window for answering. Then only the source holds packet 26,
   and the thousand keep asking while it waits. Without the limit, the delay is the same 7,004 ms, with
   204 requests. Seeds 2 and 3 give 5.4 s and 3.0 s. The ticket says that a holder's wait has no limit,
   but also that such delays are useless for a live stream. Should that wait have a limit too?

2. **A thousand listeners hear a request, hold back, and then all ask at once.** With `--seed 2`:

       source s
       receiver near under s 100ms
       receivers 1000 h under near 20ms
       send 2 every 1ms
       drop original 1 from s to near
       ask within 500ms

   Without the last line, one request mends all 1,001. With it there are 1,001 requests, and the delay
   is the same 602 ms. Hearing near's request moves every timer onto its limit, at 3621 ms, which is
   before the repair arrives. A timer that was on its limit already would have been given a new one.
   Should any request that's heard start the limit again?

3. **A listener that shares a loss may not ask within the limit,** though the ticket says that every
   receiver does. This is the open question in NOTES.md. Here far lacks packet 1 for 57 s and never
   asks, since it keeps hearing near:

       source s
       receiver near under s 1ms
       receiver far under near 40ms
       send 2 every 100ms
       drop original 1 from s to near
       drop request from near to s during 0s..60s
       ask within 500ms

   Its own requests would have been lost too. Decide this together with 2, since a strict limit would
   make such crowds more common.

4. **Someone else's loss in an inner zone can turn a delay of 19 ms into 1,067 ms.**

       source s
       router campus under s 300ms
       receiver cat under campus 1ms
       router lab under campus 1ms
       receivers 2 h under lab 1ms
       zone campus
       zone lab
       send 2 every 1ms
       drop original 1 from campus to cat
       drop original 1 from lab to h1

   h2 has just repaired the packet in lab, so it ignores cat's request to campus, although that repair
   can't reach cat. Then cat waits to ask the whole group. No request or repair is lost. Without the
   last line, cat recovers in 19 ms. Should a repair only excuse a holder if its zone covers the asker?

5. **Many requests in a large group take minutes,** as README.md says under Size. One loss shared by
   the thousand took 104 s with `ask within 1ms`, and 100 in a row took 82 s with no limit. A hundred
   listeners that lose 8,000 in a row took 76 s. (These ran side by side.) A receiver that's 50us from
   the source and unanswered for a day took 770 MB. Is that acceptable?

NOTES.md says that the report doesn't call a retry a duplicate. It does when two members' retries
cross, which is fair, and is what README.md says. Only the note's wording is too broad.
