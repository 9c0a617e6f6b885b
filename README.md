# One Complaint Repairs Many

`mend` simulates a multicast group that repairs its own losses, in the manner of Scalable Reliable
Multicast (Floyd and others, 1997). Given a network tree and a loss script, it reports who asked,
who repaired, how long recovery took and how much traffic was redundant.

    stet build -o tmp/mend
    tmp/mend examples/branch.txt

```
Delivered 5 packets to 6 receivers, and finished at 4013.061 ms.

Packet  Asked         Repaired  Recovered  Unnoticed ms  Delay ms: min   median      max
     2  ann           hana              5       100.000        132.501  132.501  132.501
     5  desk1, desk2  ann               4       302.921        224.140  224.140  224.140

Message   Sent  Duplicates  Link crossings  Drops
original     5           0              29      2
request      3           1              24      0
repair       2           0              16      0
status      28           0             224      0

Repairs that mended nobody: 0 of 2
Repair copies that reached a holder: 3 of 12
```

In `tmp/mend examples/thousand.txt`, a thousand listeners lose the same packets. The first loss draws
135 requests, and the last four draw from 1 to 5 each.

| Option | What it does |
|-|-|
| `--trace` | Prints each loss and each member's decisions as they happen. |
| `--details` | Lists every request, every repair and every receiver's recovery. |
| `--seed N` | Chooses the random waits. The same seed gives the same report. |
| `--until TIME` | Stops at that simulated time, and lists what's still missing. |

Give `-` to read the scenario from standard input. The exit code is 0 if the run finished, 1 if it
was stopped unfinished, and 2 for bad input.

## A scenario

```
source studio                          # The root of the tree. This comes first.
router core under studio 40ms          # A router only forwards. The delay is the same both ways.
receiver ann under core 3ms            # A receiver forwards too, if anything is under it.
receivers 4 desk under ann 2ms..8ms    # desk1 to desk4, with evenly spaced delays.

zone ann                               # A recovery zone, of ann and everything under it.

send 5 every 100ms from 3s             # Packets 1 to 5. Without `from`, after 3 status intervals.
status every 1s                        # This is the default.
ask within 500ms                       # Limits each wait to ask. By default there's no limit.

drop original 2..3 from core to ann    # Loses each of these packets once.
drop request from ann to core times 2  # Loses the first two requests for each packet.
drop all from ann to desk4 during 3.4s..5s
```

`drop` takes `original`, `request`, `repair`, `status` or `all`, and applies to one direction of one
link. Without `times` or `during`, it loses only the first message of each kind for each packet, and
the first status. A name has to be declared before it's used.

## Zones

`zone NAME` makes a zone of a router or a receiver and everything under it, even what's declared
later. It needs at least two members. Zones may nest, and the whole group is the outermost, with the
source's name. A member asks its smallest zone first, and a request or a repair never leaves its zone.

In examples/zones.txt, a hundred listeners are in four wings. Twenty packets are each lost by one
listener, and then one is lost by the whole north wing.

    tmp/mend examples/zones.txt
    grep -v '^zone' examples/zones.txt | tmp/mend -

| | With zones | Without |
|-|-:|-:|
| Link crossings of requests and repairs | 2,637 | 8,480 |
| Repair copies that reached a holder | 1,832 | 5,712 |
| Delay for one listener's loss | 35 to 110 ms | 86 to 188 ms |
| Delay for the loss above the north wing | 189 ms | 157 ms |

So the zones save over two thirds of the recovery traffic. The loss above a zone costs 32 ms more,
since the wing first asks itself in vain, and each further zone that lacked the packet would add its
own wait. More repairs are sent, 75 against 57, since each wing's timers have to adapt separately.

With zones, the summary ends with a row for each, and `--details` and `--trace` name each message's.

```
Zone    Requests  Repairs  Link crossings  Recovered  Delay ms: median      max
north          8       14             550          5            64.739   78.299
east           5       24             725          5            75.542   95.724
south          5       16             525          5            70.079  104.205
west           5       20             625          5            63.017  109.614
studio         1        1             212         25           188.981  188.981
```

## A limit on asking

Shared losses spread the timers out, so a listener that then loses a packet alone can wait long to
ask. With `ask within TIME`, it asks within that time of noticing the loss, and again within that time
of each request that it sends. The line may come once, anywhere after `source`, and its time is at
least 1ms.

In examples/alone.txt, the thousand listeners share twelve losses, and then home500 loses a packet.

    tmp/mend examples/alone.txt
    grep -v '^ask' examples/alone.txt | tmp/mend -

| | With `ask within 500ms` | Without |
|-|-:|-:|
| Delay for home500's loss | 591 ms | 21,912 ms |
| Requests in the whole run | 345 | 345 |

Each packet has its own limit. Waits are drawn as usual, and one that would end past the limit ends
exactly on it. With zones, that covers the four spans and the first wait together. Windows still
double and adapt, and a holder's wait to answer has no limit.

Hearing someone else ask still postpones a member's request, and starts its limit again. So a listener
that shares a loss may stay silent for as long as it hears others ask.

**A limit that's shorter than an answer takes causes needless retries.** It also bunches the timers
on the limit, so a crowd that hears nothing for that long may all ask at once. With `ask within
100ms`, the example's twelfth loss draws 1,000 requests instead of 4.

## The rules that members follow

They're in src/protocol/, starting from node.stet, and know nothing of the simulation. The members
are the source and the receivers. Originals and statuses go to all of them, and a request or a repair
goes to one zone around its sender.

- **Status.** Each member regularly sends the highest packet number that it knows of, and echoes the
  others' timestamps. That gives each its distance from the others, with no common clock.
- **Asking.** A member's *span* for a zone is its distance from the farthest member that it has
  measured there, and for the whole group its distance from the source. When it finds a packet
  missing, it waits 2 to 4 spans of its smallest zone, and asks there.
- **Moving outward.** When it asks its zone, or hears someone ask that or a wider one, it moves to the
  zone just outside. It waits 4 spans of the one that was asked, plus 2 to 4 of the new one. Once the
  whole group is asked, it stays there, and each round starts a wait from a window twice as long.
- **Limiting.** If there's an `ask within` line, any of those waits ends on the limit at the latest.
- **Answering.** Any holder waits 1 to 2 times its distance from the asker, and repairs the packet in
  the zone that was asked, unless it hears a repair first.
- **Adapting.** Each zone's windows widen after a round with duplicates, and narrow after one without.
  A burst of losses adapts a window once, by the most duplicates that any one packet has drawn since
  it last adapted.
- **Counting duplicates.** Requests and repairs are numbered by attempt. One that's higher than any
  that the member has sent or heard for that packet in that zone is an *opening*. Any other that it
  hears is a duplicate, if it comes no more than a round trip to its sender after the latest opening.
  It only counts once the member has begun a round for that packet in that window, which a holder does
  by setting an answer's timer.
- **The source** may be the only holder, so its window for answering never adapts.
- **Another holder** doesn't narrow its window if the repair came before it could have answered.

## Reading the report

- **Unnoticed** runs from when the original would have arrived until a receiver knew that it was
  missing. The summary has the longest. **Delay** runs from then until the repair arrived.
- A request or a repair is a **duplicate** if an earlier one for that packet was already on its way to
  the sender, and went on to arrive. A retry doesn't duplicate the message that it follows, even if
  that one was only slow to be answered.
- A repair **mends** the receivers that first get the packet from it. Its other copies reach holders.
- A zone's row counts the messages that were sent to that very zone, and the recoveries that its
  repairs made. The zones inside it have their own rows.
- In a run that's stopped, the times only cover receivers that had recovered, and a duplicate only
  counts if the earlier message had arrived.

## What's proved, and what's tested

Proved of one member, for any messages to its zones in any order:

- It holds a packet exactly when it has published it, or heard the original or a repair. It only
  repairs what it holds, and only asks for what it lacks.
- It knows of a packet as soon as a status or any other message has that number or a later one.
- Every packet that it knows of and lacks has a request timer, and waking it when that's due gives a
  request. The first wait is for its smallest zone, and lies in the window for its span there.
- Each request that it sends moves it one zone outward, with a wait of four spans of the old zone plus
  one from the new zone's window. It never moves inward. After each request to the whole group, its
  wait lies in a window that's doubled once more, up to 64 times the first.
- Hearing a request for a missing packet makes its own timer later. A new wait, no shorter than the
  last, starts from then. It isn't added to what was left of the old one.
- Hearing that request also moves it outward, or doubles its window, as if it had asked that zone
  itself. Neither happens if it had already left that zone, or if the request came within a round trip
  of the one that began the whole group's round.
- With a limit, each of those waits is cut short if it would pass the limit, and then ends exactly on
  it. The limit starts when the member notices the loss, and again with each request that it sends.
- The limit also starts again with each request that it hears for that packet, and at no other time.
  It then holds back for its whole wait or the whole limit, whichever is shorter. So asking within the
  limit is only proved of a member that hears nobody else ask for that packet.
- A holder that's asked sets a timer in the window for its distance from the asker, unless it sent or
  heard a repair, to any zone, within a round trip. An answer that's pending already keeps its time and
  zone. A repair only goes to the zone of the request that set its timer.
- When the source sets that timer, it's for 1 to 2 times its estimate of the distance to that asker.
- Hearing a repair, to any zone, leaves it no answer or request pending for that packet.
- No message moves or stops another packet's timer. The member tells the simulation of every timer
  that a message changes, and of each step that it takes, once.
- Only a status changes a distance, and only the sender's. An echo gives the exact distance on a
  symmetric path, whatever the clocks read. A zone's span is the longest distance measured to anyone
  whose status names that zone, and the whole group's is the distance to the source.
- Its adapting never stalls by waiting for a message that it has sent already, or has no timer for.

The rules about postponing and exact distances assume that clocks stay within a century. A wait is
only proved to lie in its window, and a window to be from 1 to 1,000 distances wide before doubling.
That waits are spread at random, and that a limit leaves the window and the draw alone, are only
tested. Nothing is proved about how soon a packet is recovered, even with a limit.

Proved of the simulation:

- A run only counts as finished if every member holds every packet and nobody has an answer pending.
  It's only stopped unfinished at `--until`, or after 100 years. That a run does finish, so that
  everyone gets everything, is only tested.
- A member only sends to zones that it's in. No request or repair is heard outside its zone, crosses a
  link that leaves the zone, or counts toward a `drop` line on such a link.

Proved of adapting: once a duplicate has been counted, for any packet, it's kept until that window next
adapts, and then widens it, up to its maximum. Only the source's window for answering is excepted. The
formula for a step widens a window for duplicates and narrows it for none, by at most a factor of two.
Which messages count as duplicates, numbering attempts, when a round begins, the size of each step,
judging a round slow and when a holder's window stays as it is are only tested, against a plain version.
That duplicates die down is tested on a few trees, with and without zones, lost repairs and bursts.
With `ask within`, they may not die down.

Also only tested, on generated trees that lose every kind of message, with and without zones and limits:

- That a member is told of all of its zones, in order, and that a message reaches all of its zone.
- The network's delays, its forwarding and its loss script, and that alarms go off on time.
- That every member is given the scenario's limit, and that one which no timer reaches changes nothing.
- That retries don't widen a window, unless they cross one another.
- That the member at the root takes itself for the source, and answers within two true distances.
- That a run goes on until nothing but statuses is in flight, and no longer.
- Every figure and name in the report and in `--details`, against a plain retelling of the events.

The scenario reader, `--trace`, the exit codes and that a seed repeats its run are tested by example.
All that 200 generated scenarios print is pinned.
The proofs are about calls that return. Some indexes and counts are checked at run time instead, and
a failed check would end the program.

## Known limits

- **A repair in an inner zone can make a holder ignore an asker outside it,** for a round trip. The
  asker then has to try the next zone out, which in one small tree turns a delay of 19 ms into 1,067 ms.
- **One distant listener slows everyone's adapting,** since a round lasts for a round trip to the
  farthest member. With a packet every 100 ms, one that's 300 ms away takes the thousand's requests
  from 344 to 1,106, though it loses nothing.
- **Huge runs are slow,** as the next section shows.

## Size

Every member hears every status, so time and memory grow with the square of the group. The thousand
listeners take about 1.5 s and 50 MB, and three rounds of status among 5,000 take a minute and 1 GB.
A longer `status every` speeds up a long stream.

Without zones, every member hears every request too, and a burst of losses is over before the timers can adapt. If
the thousand lose 100 packets in a row, they send 16,000 requests, which take 80 s and 700 MB.

Every request is remembered for the report, and a near receiver asks often. One that's 50us from the
source and goes unanswered for a simulated day takes 770 MB, so use `--until` with long outages.

A short limit multiplies the requests. With `ask within 1ms`, one loss that the thousand share draws
20,000 of them, which take 70 s and 450 MB.

Statuses go everywhere, so zones don't make them cheaper. Deep nesting adds to their cost: a chain of
a thousand receivers, each the top of a zone, takes 3 s and 235 MB, against 0.7 s and 45 MB.

A million packets with 50,000 `drop` lines take about a second. Thousands of lines that all name the
same packets on one link are slower, since each of those packets is checked against them all.
