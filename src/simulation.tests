import ./losses { Kind, Rule }
import ./samples {
  each_long_scenario, each_scenario, each_zoning, events_of, is_in, members_of, path_delay,
  random_scenario, zoned_scenario,
}

fn senders(plan: Scenario, events: [Event], kind: Kind) -> List<Text> {
  sent = events.filter(event => event.what is :sent and event.multicast.label.kind == kind)
  sent.map(event => "{plan.tree.name(event.site)}")
}

const chain = """
  source s
  receiver holder under s 10ms
  receiver near under holder 1ms
  receivers 5 far under near 30ms..50ms
  send 3 every 10ms

  """

test "one request and one nearby answer mend a whole branch" (seed: u8) {
  plan = scenario.parse(chain + "drop original 2 from holder to near")
  events = events_of(plan, seed)
  expect senders(plan, events, :request) == ["near"]
  expect senders(plan, events, :repair) == ["holder"]
}

test "a loss in a zone is mended there, and a line on the link above it drops nothing" (seed: u8) {
  script = "zone near\ndrop original 2 from near to far1\ndrop all 2 from near to holder"
  plan = scenario.parse(chain + script)
  outcome = run(plan, seed, 1h, event => {
    if event.multicast.label.kind is :request | :repair {
      expect event.multicast.zone == 2 and event.site >= 2
    }
  })

  expect outcome.is_complete and outcome.idle_lines == [8]
}

test "with no losses, nobody asks" (seed: u16) {
  plan = Scenario { ..each_scenario(seed), rules: [] }
  expect senders(plan, events_of(plan, seed), :request) == []
}

test "a receiver that held back asks for itself when the repair misses it" (seed: u8) {
  script = "drop original 2 from holder to near\ndrop repair from near to far3"
  plan = scenario.parse(chain + script)
  expect senders(plan, events_of(plan, seed), :request) == ["near", "far3"]
}

test "a lost final packet is noticed from a neighbor's status, with the source's cut off" {
  script = "drop original 3 from holder to near\ndrop status from s to holder during 3s..1h"
  events = events_of(scenario.parse(chain + script), each(1..10))
  noticed = events.first_where(event => event.what is :reacted(Reaction { step: :noticed, .. }, _))
    else panic("the loss is noticed")
  expect noticed.site == 2 and noticed.multicast.sender == 1
  expect noticed.multicast.label.kind == :status and noticed.at <= 3031ms + 1s
}

test "members measure their true distances from one another" (seed: u16) {
  plan = Scenario { ..each_scenario(seed), rules: [], start: 6s }
  nodes = run(plan, seed, 1h, _ => {}).nodes
  for a, entry in nodes {
    member = entry else continue
    for b, other in nodes {
      if a != b and other is not none { expect member.distances.to(b) == path_delay(plan, a, b) }
    }

    for depth, zone in member.distances.zones {
      farthest = members_of(plan, zone).map(b => path_delay(plan, a, b)).max()
      if farthest != 0s { expect member.distances.farthest(depth) == farthest }
    }
  }
}

// This judges each member by what it heard and sent alone, and takes no Node's word for anything.
test "whatever is lost, everyone gets everything, and nobody speaks out of turn" (seed: u32) {
  plan = each_scenario(seed)
  var sent_at = List<Time>(), copies = Set<(NodeId, Int)>()
  var held = Set<(NodeId, Int)>(), may_answer = Set<(NodeId, Int)>()
  for event in events_of(plan, seed) {
    Multicast { serial, sender, label, .. } = event.multicast
    match event.what {
      :sent => sent_at.push(event.at)
      :heard => {
        expect event.at == sent_at[serial] + path_delay(plan, sender, event.site)
        expect event.site != sender and not copies.has((event.site, serial))
        copies.add((event.site, serial))
      }
      else => continue
    }

    key: (NodeId, Int) = (event.site, label.packet else continue)
    if event.what is :sent and label.kind is :request { expect not held.has(key) }
    if event.what is :sent and label.kind is :repair { expect may_answer.has(key) }
    if label.kind is :request {
      if held.has(key) { may_answer.add(key) }
    } else {
      held.add(key)
      may_answer.swap_remove(key)
    }
  }

  expect held.size == plan.tree.sites.count(site => site.role is :member) * plan.packet_count
}

test "nothing happens to a message outside its zone, or on a link that leaves it" (seed: u32) {
  plan = zoned_scenario(seed)
  for event in events_of(plan, seed) {
    zone = event.multicast.zone
    expect zone == source
      or (plan.tree.zones.has(zone) and event.multicast.label.kind is not :status)
    expect is_in(plan, event.site, zone)
    if event.what is :forwarded(to) | :dropped(to) { expect is_in(plan, to, zone) }
  }
}

test "a member asks the smallest of its zones that's outside all that were asked" (seed: u32) {
  plan = zoned_scenario(seed)
  var asked = Map<(NodeId, Packet?), List<Zone>>()
  for event in events_of(plan, seed) {
    if event.multicast.label.kind is not :request or event.what is not :sent | :heard { continue }

    edit met = asked.get_or_insert((event.site, event.multicast.label.packet), [])
    if event.what is :sent {
      untried = plan.tree.zones.keys().filter(
        zone => is_in(plan, event.site, zone) and not met.any(tried => is_in(plan, zone, tried))
      )
      smallest = untried.max_by(zone => path_delay(plan, source, zone))
      expect event.multicast.zone == (smallest else source)
    }

    met.push(event.multicast.zone)
  }
}

test "a repair goes to the zone of the request that started its timer" (seed: u32) {
  var offered = Map<(NodeId, Packet?), Zone>()
  for event in events_of(zoned_scenario(seed), seed) {
    Multicast { label, zone, .. } = event.multicast
    if event.what is :reacted(Reaction { step: :offered, .. }, _) {
      expect label.kind is :request
      offered[(event.site, label.packet)] = zone
    }

    if event.what is :sent and label.kind is :repair {
      expect offered.swap_remove((event.site, label.packet)) == zone
    }
  }
}

// How many messages of a kind were sent for the packets from first to last.
fn count_sent(events: [Event], kind: Kind, first: Int, last: Int) -> Int {
  labels = events.filter(event => event.what is :sent).map(event => event.multicast.label)
  labels.count(
    label => label.kind == kind and label.packet is some(packet) and first <= packet <= last
  )
}

const star = """
  source s
  router hub under s 5ms
  receivers 30 leaf under hub 5ms
  status every 20s
  send 81 every 1s

  """

test "duplicates die down as the timers adapt" {
  (link, kind) = each(("s to hub", Kind.request), ("hub to leaf1", Kind.repair))
  var text = "{star}"
  for packet in 2..=80 by 2 { text += "drop original {packet} from {link}\n" }
  events = events_of(scenario.parse(text), each(1..=3))

  expect count_sent(events, kind, 2, 2) >= 10
  expect count_sent(events, kind, 42, 80) <= 2 * 20
}

const campus = """
  source s
  router campus under s 20ms
  receivers 20 hall under campus 5ms
  router lab under campus 2ms
  receivers 20 desk under lab 2ms
  router town under s 20ms
  receivers 20 home under town 5ms
  zone campus
  zone lab
  status every 40s
  send 121 every 1s

  """

// A loss of one member's draws duplicate repairs, and a shared one draws duplicate requests.
test "duplicates die down in every zone" {
  (link, kind, name) = each(
    ("lab to desk1", Kind.repair, "lab"),
    ("campus to hall1", Kind.repair, "campus"),
    ("town to home1", Kind.repair, "s"),
    ("campus to lab", Kind.request, "lab"),
    ("campus to lab", Kind.request, "campus"),
    ("s to campus", Kind.request, "campus"),
    ("s to campus", Kind.request, "s"),
  )
  var text = "{campus}"
  for packet in 2..=120 by 2 { text += "drop original {packet} from {link}\n" }

  plan = scenario.parse(text)
  zone = plan.tree.find(name) else panic("it's declared")
  var sent = List<Event>()
  outcome = run(plan, each(1..=2), 1h, event => {
    if event.what is :sent and event.multicast.zone == zone { sent.push(event) }
  })

  expect outcome.is_complete and count_sent(sent, kind, 2, 2) >= 5
  expect count_sent(sent, kind, 82, 120) <= 2 * 20
}

test "retries after losses don't widen the windows of a far member that hears them" {
  var text = """
    source s
    router hub under s 1ms
    receiver near under hub 1ms
    receiver next under near 5ms
    receiver far under hub 200ms
    send 21 every 1s

    """
  (link, loss) =
    each(("s to hub", "request from hub to s"), ("hub to near", "repair from hub to near"))
  for packet in 2..=20 by 2 { text += "drop original {packet} from {link}\n" }
  outcome = run(scenario.parse("{text}drop {loss}"), 1, 1h, _ => {})

  far = outcome.nodes[4] else panic("far is a member")
  expect far.requester.pacers[0].spread <= 200 and far.repairer.pacers[0].spread <= 100
}

// How many messages of a kind to a zone a member heard whose senders knew nothing of one that it
// had met. A sender that had sent or heard them all was trying again, however soon.
fn crossings_heard(events: [Event], member: NodeId, kind: Kind, zone: Zone) -> Int {
  alike =
    events.filter(event => event.multicast.label.kind == kind and event.multicast.zone == zone)
  met = alike.filter(event => event.what is :sent | :heard)
  var crossings = 0
  for _, about in met.group_by(event => event.multicast.label) {
    var known = Map<NodeId, Set<Int>>(), known_to_sender = Map<Int, Set<Int>>()
    for event in about {
      serial = event.multicast.serial
      edit here = known.get_or_insert(event.site, Set())
      if event.what is :sent { known_to_sender[serial] = here }
      if event.site == member and not known_to_sender[serial].has_all(here) { crossings += 1 }
      here.add(serial)
    }
  }

  crossings
}

test "a window only widens for messages that really crossed, by an eighth for each" (seed: u32) {
  plan = each_scenario(seed)
  var events = List<Event>()
  outcome = run(plan, seed, 1h, event => events.push(event))
  for id, entry in outcome.nodes {
    member = entry else continue
    for depth, zone in member.distances.zones {
      for (kind, at_first, spread) in [
        (Kind.request, 200.0, member.requester.pacers[depth].spread),
        (Kind.repair, 100.0, member.repairer.pacers[depth].spread),
      ] {
        expect F64(spread) <= at_first * (9.0 / 8.0).powi(crossings_heard(events, id, kind, zone))
      }
    }
  }
}

test "the source answers after one to two distances, whatever was lost before" (seed: u32) {
  // Every distance has been measured before the stream starts.
  plan = Scenario { ..each_long_scenario(seed), start: 80s, status_interval: 2s }
  for event in events_of(plan, seed) {
    if event.site == source and event.what is :reacted(Reaction { step: :offered, .. }, due) {
      distance = path_delay(plan, source, event.multicast.sender)
      expect due is some(at) and distance <= at - event.at <= distance * 2
    }
  }
}

test "a seed repeats its run, and another seed doesn't" {
  plan = random_scenario(5)
  expect events_of(plan, 1) == events_of(plan, 1) and events_of(plan, 1) != events_of(plan, 2)
}

test "a run that's stopped early says so" {
  plan = scenario.parse(chain + "drop all from holder to near during 3s..1h")
  outcome = run(plan, 1, 10s, event => { expect event.at <= 10s })
  expect not outcome.is_complete and outcome.ended_at == 10s
}

test "a run waits for a far holder that missed the repair, though everyone has the packet" {
  plan = scenario.parse("""
    source s
    receiver holder under s 500ms
    receiver near under holder 1ms
    send 2 every 10ms from 10s
    drop original 1 from holder to near
    drop repair from holder to s
    """)
  expect senders(plan, events_of(plan, each(1..=3)), :repair) == ["holder", "s"]
}

test "a run ends when its last packet, request or repair has gone as far as it can" (seed: u32) {
  plan = each_scenario(seed)
  var last_at = 0s
  outcome = run(plan, seed, 1h, event => {
    if event.multicast.label.kind is :status { return }
    if event.what is :sent { last_at = max(last_at, event.at) }
    if event.what is :forwarded(to) {
      last_at = max(last_at, event.at + path_delay(plan, event.site, to))
    }
  })

  expect outcome.is_complete and outcome.ended_at == last_at
  for entry in outcome.nodes {
    member = entry else continue
    for packet in 1..=plan.packet_count {
      expect member.holds(packet) and member.due(packet) is none
    }
  }
}

test "every timer goes off at the time that was last announced for it" (seed: u32) {
  var announced = Map<(NodeId, Packet), Time>()
  for event in events_of(each_scenario(seed), seed) {
    if event.what is :reacted(reaction, due) {
      key = (event.site, reaction.packet)
      if announced.swap_remove(key) is some(at) { expect at >= event.at }
      if due is some(at) { announced[key] = at }
    }

    label = event.multicast.label
    if event.what is :sent and label.kind is :request | :repair {
      // Nothing announces the timer for a retry.
      at = announced.swap_remove((event.site, label.packet else panic("it's about a packet")))
      expect at == event.at or (at is none and label.kind is :request)
    }
  }

  expect announced.is_empty()
}

// This only looks at what a member sent and heard, and not at the timers that it announced.
test "a member that lacks a packet is never silent past its limit, unless others ask" (seed: u32) {
  limit = each(4ms, 60ms, 500ms)
  var ask_by = Map<(NodeId, Int), Time>()
  for event in events_of(Scenario { ..each_zoning(seed), ask_limit: limit }, seed) {
    expect ask_by.all((_, latest) => event.at <= latest)
    if event.what is :reacted(reaction, _) and reaction.step is :noticed {
      ask_by[(event.site, reaction.packet)] = event.at + limit
    }

    label = event.multicast.label
    key: (NodeId, Int) = (event.site, label.packet else continue)
    latest = ask_by.get(key) else continue
    match event.what {
      :sent => ask_by[key] = event.at + limit
      :heard if label.kind is :request => ask_by[key] = max(event.at + limit, latest + 1us)
      :heard => _ = ask_by.swap_remove(key)
      else => {}
    }
  }

  expect ask_by.is_empty()
}

test "a limit that's just beyond the reach of every timer changes nothing" (seed: u32) {
  plan = each_zoning(seed)
  events = events_of(plan, seed)
  var since = Map<(NodeId, Packet?), Time>(), reach = 1ms
  for event in events {
    if event.what is :reacted(reaction, due) {
      key: (NodeId, Packet?) = (event.site, reaction.packet)
      if reaction.step is :noticed { since[key] = event.at }
      if reaction.step is :noticed | :postponed | :received and since.get(key) is some(start) {
        reach = max(reach, (due else event.at) - start)
      }
    }

    if event.what is :sent and event.multicast.label.kind is :request {
      edit start = since[(event.site, event.multicast.label.packet)]
      reach = max(reach, event.at - start)
      start = event.at
    }
  }

  expect events_of(Scenario { ..plan, ask_limit: reach + 1us }, seed) == events
}

// Both timers are on their limits. Far only learns of the loss from packet 3, so near asks first.
test "one request still mends a shared loss when the other timer is on its limit" (seed: u8) {
  (script, askers) = each(("", "near"), ("drop repair from near to far", "near far"))
  plan = scenario.parse("""
    source s
    receiver holder under s 100ms
    receiver near under holder 5ms
    receiver far under near 5ms
    send 3 every 1ms
    ask within 50ms
    drop original 1 from holder to near
    drop original 2 from near to far
    {script}
    """)
  events = events_of(plan, seed).filter(event => event.multicast.label.packet == 1)
  expect senders(plan, events, :request).join(" ") == askers
}

test "packets and statuses are sent on time" (seed: u32) {
  plan = each_scenario(seed)
  events = events_of(plan, seed)
  sent = events.filter(event => event.what is :sent)
  originals = sent.filter(event => event.multicast.label.kind is :original)
  expect originals.size == plan.packet_count
  for index, event in originals {
    expect event.site == source and event.multicast.label.packet == index + 1
    expect event.at == plan.start + plan.packet_interval * index
  }

  ended_at = events[events.size - 1].at
  for id, site in plan.tree.sites {
    own = sent.filter(event => event.site == id)
    times = own.filter(event => event.multicast.label.kind is :status).map(event => event.at)
    if site.role is :router { expect own.is_empty() }
    if site.role is :member {
      expect ended_at <= (times.last() else 0s) + plan.status_interval
    }

    for index, at in times {
      expect at < plan.status_interval * (index + 1)
      expect at == times[0] + plan.status_interval * index
    }
  }
}

test "stopping a run changes nothing before that, and includes that very moment" (seed: u32) {
  plan = each_scenario(seed)
  whole = events_of(plan, seed)
  ended_at = run(plan, seed, 1h, _ => {}).ended_at
  until = each(0s, whole[whole.size / 2].at, max(ended_at - 1us, 0s), ended_at)

  var events = List<Event>()
  outcome = run(plan, seed, until, event => events.push(event))
  expect events.size == whole.count(event => event.at <= until) and events == whole[..events.size]
  expect outcome.ended_at == until and outcome.is_complete == (until == ended_at)
}

test "things that are due at the same instant happen in the order that they were scheduled" {
  plan = scenario.parse("source s\nreceivers 20 a under s 10ms\nsend 3 every 10ms")
  originals = events_of(plan, 1).filter(event => event.multicast.label.kind is :original)
  events = originals.filter(event => event.at == 3010ms and event.what is :sent | :heard)
  expect events.map(event => Int(event.site)) == List.filled_by(20, index => index + 1) + [0]
}

// Whether a rule would drop a message, given the labels of those that it has dropped already.
fn would_drop(rule: Rule, dropped: [Label], event: Event, to: NodeId) -> Bool {
  label = event.multicast.label
  if (rule.from, rule.to) != (event.site, to) or (rule.kind else label.kind) != label.kind {
    return false
  }

  if rule.packets is some(range) and not (range.first <= (label.packet else 0) <= range.last) {
    return false
  }

  match rule.extent {
    :times(limit) => dropped.count(earlier => earlier == label) < limit
    :during(start, end) => start <= event.at < end
  }
}

test "a link loses just what the script says, and the idle lines are the others" (seed: u32) {
  plan = each_scenario(seed)
  positions = List.filled_by(plan.rules.size, at => at)
  var dropped = List.filled(plan.rules.size, List<Label>())
  outcome = run(plan, seed, 1h, event => {
    :forwarded(to) | :dropped(to) = event.what else return
    charged = positions.first_where(at => would_drop(plan.rules[at], dropped[at], event, to))
    expect (event.what is :dropped(_)) == (charged is not none)
    if charged is some(at) { dropped[at].push(event.multicast.label) }
  })

  idle = positions.filter(at => dropped[at].is_empty())
  expect outcome.idle_lines == idle.map(at => plan.rules[at].line_number)
}

test "a message that isn't dropped reaches all of its zone, and every member there hears it" (
  seed: u32,
) {
  plan = each_scenario(seed)
  events = events_of(plan, seed).filter(event => event.multicast.label.kind is not :status)
  for _, journey in events.group_by(event => event.multicast.serial) {
    (sender, zone) = (journey[0].site, journey[0].multicast.zone)
    expect zone == source or journey[0].multicast.label.kind is not :original
    reached = journey.filter_map(event => if event.what is :forwarded(to) { to } else { none })
    for id, site in plan.tree.sites {
      here = journey.filter(event => event.site == id)
      inside = site.links.count(link => is_in(plan, link.to, zone))
      onward = if id == sender { inside } else if reached.has(id) { inside - 1 } else { 0 }

      expect here.count(event => event.what is :forwarded(_) | :dropped(_)) == onward
      expect here.any(event => event.what is :heard) == (site.role is :member and reached.has(id))
    }
  }
}
