# Reviews

## 2027-01-08, at 08af959, after `ask within`

**No bug was found.** Five gaps that README.md or NOTES.md names could hurt a user, and are below.

### What was tried
- 4,000 generated trees, with nested zones, every kind of drop, links from 1us to 300ms, and no limit
  or one from 1ms to 500ms. A separate checker read each trace for the announced times, the limit and
  the order of zones. For 3,902 of them it also replayed the flooding, to check crossings, drops,
  duplicates and recoveries, and ran `--until` at the end and before it. In the other 98, two messages
  met a `drop` line at the same instant, which the checker couldn't put in order.
- The 545 without a limit printed the same as the build from before the ticket, and as with a 100h limit.
- The 16 given cases, and README.md's figures for branch.txt, zones.txt and alone.txt.
- About 50 odd inputs: times at each bound, malformed and repeated lines, keywords as names, a byte
  order mark, CRLF, bad UTF-8, a line cut short, an empty file, and the report piped back in.
- A burst of 200,000 losses, 50,000 nested zones, 200 equally distant listeners, and a million packets
  with `--trace` and `--details`. Each took about 2 s or less.

### For the owner to decide
1. **After lone losses, a shared loss takes 7 s and draws 11,198 requests, with `ask within 500ms`.**
   This is the ticket's example in the opposite order:

       sed 's/studio to hub/hub to home900/; s/hub to home500/studio to hub/' examples/alone.txt | tmp/mend -

   Twelve lone losses widen every holder's window for answering. Then only the source holds packet 26,
   and the thousand keep asking while it waits. Without the limit, the delay is the same 7,004 ms, with
   204 requests. Seeds 2 and 3 give 5.4 s and 3.0 s. The ticket says that a holder's wait has no limit,
   but also that such delays are useless for a live stream. Should that wait have a limit too?

2. **A thousand listeners hear a request, hold back, and then all ask at once.** With `--seed 2`:

       source s
       receiver near under s 100ms
       receivers 1000 h under near 20ms
       send 2 every 1ms
       drop original 1 from s to near
       ask within 500ms

   Without the last line, one request mends all 1,001. With it there are 1,001 requests, and the delay
   is the same 602 ms. Hearing near's request moves every timer onto its limit, at 3621 ms, which is
   before the repair arrives. A timer that was on its limit already would have been given a new one.
   Should any request that's heard start the limit again?

3. **A listener that shares a loss may not ask within the limit,** though the ticket says that every
   receiver does. This is the open question in NOTES.md. Here far lacks packet 1 for 57 s and never
   asks, since it keeps hearing near:

       source s
       receiver near under s 1ms
       receiver far under near 40ms
       send 2 every 100ms
       drop original 1 from s to near
       drop request from near to s during 0s..60s
       ask within 500ms

   Its own requests would have been lost too. Decide this together with 2, since a strict limit would
   make such crowds more common.

4. **Someone else's loss in an inner zone can turn a delay of 19 ms into 1,067 ms.**

       source s
       router campus under s 300ms
       receiver cat under campus 1ms
       router lab under campus 1ms
       receivers 2 h under lab 1ms
       zone campus
       zone lab
       send 2 every 1ms
       drop original 1 from campus to cat
       drop original 1 from lab to h1

   h2 has just repaired the packet in lab, so it ignores cat's request to campus, although that repair
   can't reach cat. Then cat waits to ask the whole group. No request or repair is lost. Without the
   last line, cat recovers in 19 ms. Should a repair only excuse a holder if its zone covers the asker?

5. **Many requests in a large group take minutes,** as README.md says under Size. One loss shared by
   the thousand took 104 s with `ask within 1ms`, and 100 in a row took 82 s with no limit. A hundred
   listeners that lose 8,000 in a row took 76 s. (These ran side by side.) A receiver that's 50us from
   the source and unanswered for a day took 770 MB. Is that acceptable?

NOTES.md says that the report doesn't call a retry a duplicate. It does when two members' retries
cross, which is fair, and is what README.md says. Only the note's wording is too broad.

## 2027-01-08, at 1303549, a second look

**One bug was found,** in how the timers adapt. Every packet still arrives. Three gaps follow it.

### Bug: duplicates after a packet's first round of requests narrow the window, and so they grow

    source s
    receiver near under s 10ms
    router hub under near 1ms
    receivers 100 h under hub 100ms
    send 200 every 20s
    drop original from s to near
    drop repair from near to hub

Everyone loses each packet. near asks first, and the hundred hold back. The repair mends near and is
lost below it, so most of the hundred then ask together. There's no zone, limit or burst. No request is
lost, so each of the hundred hears all of those duplicates.

**The right answer** is that their windows widen, and the duplicates die down to a few for each loss.
SPEC.md says that "timers adapt to the duplicates observed", rule 6 in NOTES.md that "duplicates spread
the timers out", and README.md that windows "widen after a round with duplicates". That a retry isn't a
duplicate doesn't excuse it: these requests cross one another, and the report calls them duplicates.

**The program** narrows their windows to the minimum, as if there had been no duplicate, and leaves
them there. Of its 18,240 requests, 17,840 are duplicates. Seeds 2 and 3 give much the same.

| Packet | 1 | 2 | 3 | 6 | 200 |
|-|-:|-:|-:|-:|-:|
| Requests | 48 | 61 | 67 | 92 | 91 |
| The hundred's longest first wait in `--trace`, in ms | 444 | 415 | 392 | 338 | 332 |

With a thousand listeners (and `status every 20s`), the twentieth loss draws 897 requests, which is the
flood that the program is meant to prevent. With `router near`, so that the hundred ask in the first
round too, the requests do fall, from 140 to about 3 for each loss, and 907 in all.

### For the owner to decide
In these too, duplicates die down late or never, with no `ask within` line. Each follows a written rule.

1. **A quiet loss just before a noisy one stops the timers from ever spreading,** since a burst counts
   as one round, and only its first packet is looked at.

       { printf '%s\n' 'source s' 'receiver near under s 1ms' 'router hub under near 5ms' \
           'receivers 100 h under hub 20ms' 'send 10100 every 20ms'
         seq -f 'drop original %g from s to near' 50 50 10000
         seq -f 'drop original %g from near to hub' 52 50 10002; } | tmp/mend -

   After 200 such pairs, all 100 listeners ask for the second packet of each. That's 20,157 requests,
   against 523 without the first `seq`. Should duplicates for any packet of a burst count?

2. **One listener's frequent losses keep every holder answering another's,** since rounds without
   duplicates narrow the same window faster than the rare ones with 99 widen it.

       { printf '%s\n' 'source s' 'receiver near under s 1ms' 'router hub under s 100ms' \
           'receivers 100 h under hub 1ms' 'send 1001 every 2s'
         seq 1000 | sed '/0$/d; s/.*/drop original & from s to near/'
         seq -f 'drop original %g from hub to h1' 10 10 1000; } | tmp/mend -

   h1's hundredth loss draws 99 repairs, against 4 without near's losses. Should a holder narrow its
   window for a round that a far nearer holder answered?

3. **One distant listener that loses nothing slows everyone's adapting,** since a round lasts for a
   round trip to the farthest member.

       { sed 's/every 1s/every 100ms/' examples/thousand.txt
         echo 'receiver far under studio 300ms'; } | tmp/mend -

   The twelfth loss draws 41 requests and the run 1,106, against 4 and 344 without far. Is that acceptable?

### What was tried
The first review checked short runs event by event, so this one looked at long runs and at the command.
- Whether duplicates die down over 150 to 1,000 repeated losses, on 3,000 generated trees with and
  without zones, and about 75 that were made by hand. Three of the generated ones kept over five
  duplicates for each loss, and the bug's input is cut down from the worst.
- 2,000 generated scenarios, each written in two ways: other units, lines moved, defaults spelled out,
  and ranges and `all` split into single lines. Both printed the same, and `--trace` changed no report.
- The scenario through links, a broken link, a loop of links, a named pipe, a slow pipe, odd file names,
  a folder, and twice over. Closed input, a full disk, and about 25 odd options. None went wrong.
- No receivers, links of years, a chain of 200,000 routers, 100,000 routers side by side, an hour's
  outage, a link that fails 40,000 times, and half a million packets missing at `--until`. Each took 5 s
  or less. Ten minutes with every original and repair lost took 25 s and 1.4 GB. A link that's down for
  100 years was stopped by hand after 150 s. README.md warns of long outages.
