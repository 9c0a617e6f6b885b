# One Complaint Repairs Many

When a packet that's sent to a thousand listeners is lost near its source, a thousand complaints can
swamp the network. `mend` simulates a group that avoids this, in the manner of Scalable Reliable
Multicast (Floyd and others, 1997). A listener that misses a packet waits a random time before it asks,
and holds back if it hears someone else ask first. Anyone who has the packet, which is called a
*holder*, may answer with a repair. So one request and one nearby answer can mend a whole branch.

You give `mend` a *scenario*, which describes a network tree and the messages that its links lose. It
reports who asked, who repaired, how long recovery took and how much traffic was redundant.

## Running it

From the top of this project, build the program and run an example:

    stet build -o tmp/mend
    tmp/mend examples/branch.txt

```
Delivered 5 packets to 6 receivers, and finished at 4013.061 ms.

Packet  Asked         Repaired  Recovered  Unnoticed ms  Delay ms: min   median      max
     2  ann           hana              5       100.000        132.501  132.501  132.501
     5  desk1, desk2  ann               4       302.921        224.140  224.140  224.140

Message   Sent  Duplicates  Link crossings  Drops
original     5           0              29      2
request      3           1              24      0
repair       2           0              16      0
status      28           0             224      0

Repairs that mended nobody: 0 of 2
Repair copies that reached a holder: 3 of 12
```

Here five receivers lost packet 2. Only ann asked for it, and one repair from her neighbor hana mended
all five. Members also learn to spread their waits out when too many of them speak at once. In
`tmp/mend examples/thousand.txt`, a thousand listeners lose the same twelve packets. The first loss
draws 135 requests, and the last four draw from 1 to 5 each.

| Option | What it does |
|-|-|
| `--trace` | Prints each loss and each member's decisions as they happen. |
| `--details` | Lists every request, every repair and every receiver's recovery. |
| `--seed N` | Chooses the random waits. The same seed gives the same report. |
| `--until TIME` | Stops at that simulated time, and lists what's still missing. |

Give `-` to read the scenario from standard input. The exit code is 0 if the run finished, 1 if it
was stopped unfinished, and 2 for bad input.

## What you can rely on

The *members* of the group are the source and the receivers. A scenario may divide the tree into
*zones*, to keep recovery local, and may set a *limit* on how long a member waits to ask.

**These are proved** of each member, whatever it hears and in whatever order:

- **It never gives up on a packet.** It notices a loss as soon as it hears any message with that
  packet's number or a later one. From then until the packet arrives, it has a timer to ask for it. Each
  request goes to a wider zone than the last, until it's asking the whole group.
- **It holds back for others.** Hearing someone else ask postpones its own request, and never cancels
  it. Hearing a repair cancels its own answer.
- **It answers when it can.** A holder that's asked sets a timer to answer, unless it has one already,
  or sent or heard a repair within a round trip to the asker. The source sets its timer for at most
  twice its estimated distance from that asker. Nobody repairs a packet that they lack, or asks for one
  that they have.
- **It keeps to the limit** when it loses a packet alone. If it hears others ask for that packet, the
  limit starts again each time.
- **It learns from duplicates.** One that it has counted widens the range of its waits when that next
  adapts, up to a maximum. The source's answers are the exception, and never adapt.

It's also proved that a run only counts as finished if every member has every packet, and that no
request or repair leaves its zone. The proofs of a member assume that its timers stay within a
century. They don't rule out a crash, since some indexes and counts are only checked at run time.

**These are only tested,** mostly on generated trees that lose every kind of message:

- A run does finish, so that everyone gets everything. Nothing is promised about how soon.
- Duplicates die down as the members adapt. This is tested on a few trees, and may not hold with a limit.
- The right messages are counted as duplicates, and the waits adapt by the right amounts. Both are
  compared with a plain version of the rules.
- Waits are spread at random, and members measure their true distances from one another.
- Each member is told its own zones, the scenario's limit and whether it's the source, and its timers
  go off on time. A limit that no timer reaches changes nothing.
- The network delays, forwards and loses messages as the scenario says.
- Every figure and name in the report agrees with a plain retelling of the run.
- Reading a scenario, `--trace`, the exit codes and that a seed repeats its run are tested by example.

To check all of this, run `stet prove --thorough` and then `stet test --thorough --scripts`.

## A scenario

A scenario is a text file of lines like these. The source sends *originals*, and every member regularly
sends a *status*, which says what packets it knows of.

```
source studio                          # The root of the tree. This comes first.
router core under studio 40ms          # A router only forwards. The delay is the same both ways.
receiver ann under core 3ms            # A receiver forwards too, if anything is under it.
receivers 4 desk under ann 2ms..8ms    # desk1 to desk4, with evenly spaced delays.

zone ann                               # A recovery zone, of ann and everything under it.

send 5 every 100ms from 3s             # Packets 1 to 5. Without `from`, after 3 status intervals.
status every 1s                        # This is the default.
ask within 500ms                       # Limits each wait to ask. By default there's no limit.

drop original 2..3 from core to ann    # Loses each of these packets once.
drop request from ann to core times 2  # Loses the first two requests for each packet.
drop all from ann to desk4 during 3.4s..5s
```

`drop` takes `original`, `request`, `repair`, `status` or `all`, and applies to one direction of one
link. Without `times` or `during`, it loses only the first message of each kind for each packet, and
the first status. A name has to be declared before it's used.

## Reading the report

- **Unnoticed** runs from when the original would have arrived until a receiver knew that it was
  missing. The summary has the longest. **Delay** runs from then until the repair arrived.
- A request or a repair is a **duplicate** if an earlier one for that packet was already on its way to
  the sender, and went on to arrive. A retry doesn't duplicate the message that it follows, even if
  that one was only slow to be answered, but it does duplicate another member's that it crosses.
- A repair **mends** the receivers that first get the packet from it. Its other copies reach holders.
- A zone's row counts the messages that were sent to that very zone, and the recoveries that its
  repairs made. The zones inside it have their own rows.
- In a run that's stopped, the times only cover receivers that had recovered, and a duplicate only
  counts if the earlier message had arrived.

## The rules that members follow

They're in src/protocol/, starting from node.stet, and know nothing of the simulation. Originals and
statuses go to every member, and a request or a repair goes to one zone around its sender. The whole
group is a zone too, and is the only one unless the scenario declares others. NOTES.md has the finer
points. The rules use these words:

- A **distance** is the time that a message takes from one member to another.
- A member's **span** for a zone is its distance from the farthest member that it has measured there.
  For the whole group, it's the distance from the source.
- A **window** is the range that a random wait is drawn from, such as 2 to 4 spans. In each of its
  zones, a member has one window for asking and another for answering.
- A **round** is a member's part in one zone's requests, or its repairs, for one packet. It begins when
  the member starts to wait its turn there.

These are the rules, with the windows as they are before they adapt:

- **Status.** Each member regularly sends the highest packet number that it knows of, and echoes the
  others' timestamps. That gives each its distance from the others, with no common clock.
- **Asking.** When a member finds a packet missing, it waits 2 to 4 spans of its smallest zone, and
  asks there.
- **Moving outward.** When it asks its zone, or hears someone ask that or a wider one, it moves to the
  zone just outside the one that was asked. It waits 4 spans of that one, plus 2 to 4 of the new one.
  It never moves inward. Once the whole group is asked, it stays there, and each time that the group is
  asked, it starts a wait from a window twice as long.
- **Limiting.** If there's an `ask within` line, any of those waits ends on the limit at the latest.
- **Answering.** Any holder waits 1 to 2 times its distance from the asker, and repairs the packet in
  the zone that was asked, unless it hears a repair first.
- **Counting duplicates.** Requests and repairs are numbered by attempt. One that's higher than any
  that the member has sent or heard for that packet in that zone is an *opening*. Any other that it
  hears is a duplicate, if it comes no more than a round trip to its sender after the latest opening.
  It only counts once the member has begun a round for that packet in that window.
- **Adapting.** A window widens after a round with duplicates, and narrows after one without. A burst
  of losses adapts a window once, by the most duplicates that any one packet has drawn since it last
  adapted.
- **Holders that don't adapt.** The source may be the only holder, so its window for answering never
  adapts. Another holder doesn't narrow its window if the repair came before it could have answered.

## Zones

`zone NAME` makes a zone of a router or a receiver and everything under it, even what's declared
later. It needs at least two members. Zones may nest, and the whole group is the outermost, with the
source's name. A member asks its smallest zone first, and a request or a repair never leaves its zone.

In examples/zones.txt, a hundred listeners are in four wings. Twenty packets are each lost by one
listener, and then one is lost by the whole north wing.

    tmp/mend examples/zones.txt
    grep -v '^zone' examples/zones.txt | tmp/mend -

| | With zones | Without |
|-|-:|-:|
| Link crossings of requests and repairs | 2,637 | 8,480 |
| Repair copies that reached a holder | 1,832 | 5,712 |
| Delay for one listener's loss | 35 to 110 ms | 86 to 188 ms |
| Delay for the loss above the north wing | 189 ms | 157 ms |

So the zones save over two thirds of the recovery traffic. The loss above a zone costs 32 ms more,
since the wing first asks itself in vain, and each further zone that lacked the packet would add its
own wait. More repairs are sent, 75 against 57, since each wing's timers have to adapt separately.

With zones, the summary ends with a row for each, and `--details` and `--trace` name each message's.

```
Zone    Requests  Repairs  Link crossings  Recovered  Delay ms: median      max
north          8       14             550          5            64.739   78.299
east           5       24             725          5            75.542   95.724
south          5       16             525          5            70.079  104.205
west           5       20             625          5            63.017  109.614
studio         1        1             212         25           188.981  188.981
```

## A limit on asking

Shared losses spread the timers out, so a listener that then loses a packet alone can wait long to
ask. With `ask within TIME`, it asks within that time of noticing the loss, and again within that time
of each request that it sends. The line may come once, anywhere after `source`, and its time is at
least 1ms.

In examples/alone.txt, the thousand listeners share twelve losses, and then home500 loses a packet.

    tmp/mend examples/alone.txt
    grep -v '^ask' examples/alone.txt | tmp/mend -

| | With `ask within 500ms` | Without |
|-|-:|-:|
| Delay for home500's loss | 591 ms | 21,912 ms |
| Requests in the whole run | 345 | 345 |

Each packet has its own limit. Waits are drawn as usual, and one that would end past the limit ends
exactly on it. With zones, that covers the four spans and the first wait together. Windows still
double and adapt, and a holder's wait to answer has no limit.

Hearing someone else ask still postpones a member's request, and starts its limit again. So a listener
that shares a loss may stay silent for as long as it hears others ask.

**A limit that's shorter than an answer takes causes needless retries.** It also bunches the timers
on the limit, so a crowd that hears nothing for that long may all ask at once. With `ask within
100ms`, the example's twelfth loss draws 1,000 requests instead of 4.

## Known limits

- **A repair in an inner zone can make a holder ignore an asker outside it,** for a round trip. The
  asker then has to try the next zone out, which in one small tree turns a delay of 19 ms into 1,067 ms.
- **One distant listener slows everyone's adapting,** since a window waits a round trip to the farthest
  member before it adapts. If examples/thousand.txt sends a packet every 100 ms, one more listener
  that's 300 ms away takes its requests from 344 to 1,106, though that listener loses nothing.
- **Shared losses can delay a later lone one** by many seconds, unless there's an `ask within` line.
- **Huge runs are slow,** as the next section shows.

## Size

Every member hears every status, so time and memory grow with the square of the group. The thousand
listeners take about 1.5 s and 50 MB, and three rounds of status among 5,000 take a minute and 1 GB.
A longer `status every` speeds up a long stream.

Without zones, every member hears every request too, and a burst of losses is over before the timers
can adapt. If the thousand lose 100 packets in a row, they send 16,000 requests, which take 80 s and
700 MB.

Every request is remembered for the report, and a near receiver asks often. One that's 50us from the
source and goes unanswered for a simulated day takes 770 MB, so use `--until` with long outages.

A short limit multiplies the requests. With `ask within 1ms`, one loss that the thousand share draws
20,000 of them, which take 70 s and 450 MB.

Statuses go everywhere, so zones don't make them cheaper. Deep nesting adds to their cost: a chain of
a thousand receivers, each the top of a zone, takes 3 s and 235 MB, against 0.7 s and 45 MB.

A million packets with 50,000 `drop` lines take about a second. Thousands of lines that all name the
same packets on one link are slower, since each of those packets is checked against them all.
