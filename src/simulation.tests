import ./losses { Kind }
import ./samples { events_of, random_scenario }

fn senders(plan: Scenario, events: [Event], kind: Kind) -> List<Text> {
  sent = events.filter(event => event.what is :sent and event.multicast.label.kind == kind)
  sent.map(event => "{plan.tree.name(event.site)}")
}

// The true distance. A site's first link leads to its parent, which has a lower id.
fn path_delay(plan: Scenario, a: NodeId, b: NodeId) -> Duration {
  if a == b { return 0s }
  up = plan.tree.sites[max(a, b)].links[0]
  up.delay + path_delay(plan, min(a, b), up.to)
}

const chain = """
  source s
  receiver holder under s 10ms
  receiver near under holder 1ms
  receivers 5 far under near 30ms..50ms
  send 3 every 10ms

  """

test "one request and one nearby answer mend a whole branch" (seed: u8) {
  plan = scenario.parse(chain + "drop original 2 from holder to near")
  events = events_of(plan, seed)
  expect senders(plan, events, :request) == ["near"]
  expect senders(plan, events, :repair) == ["holder"]
}

test "with no losses, nobody asks" (seed: u16) {
  plan = Scenario { ..random_scenario(seed), rules: [] }
  expect senders(plan, events_of(plan, seed), :request) == []
}

test "a receiver that held back asks for itself when the repair misses it" (seed: u8) {
  script = "drop original 2 from holder to near\ndrop repair from near to far3"
  plan = scenario.parse(chain + script)
  expect senders(plan, events_of(plan, seed), :request) == ["near", "far3"]
}

test "a lost final packet is noticed from a neighbor's status, with the source's cut off" {
  script = "drop original 3 from holder to near\ndrop status from s to holder during 3s..1h"
  events = events_of(scenario.parse(chain + script), each(1..10))
  noticed = events.first_where(event => event.what is :reacted(Reaction { step: :noticed, .. }, _))
    else panic("the loss is noticed")
  expect noticed.site == 2 and noticed.multicast.sender == 1
  expect noticed.multicast.label.kind == :status and noticed.at <= 3031ms + 1s
}

test "members measure their true distances from one another" (seed: u16) {
  plan = Scenario { ..random_scenario(seed), rules: [], start: 6s }
  nodes = run(plan, seed, 1h, _ => {}).nodes
  for a, entry in nodes {
    member = entry else continue
    for b, other in nodes {
      if a != b and other is not none { expect member.distances.to(b) == path_delay(plan, a, b) }
    }
  }
}

// This judges each member by what it heard and sent alone, and takes no Node's word for anything.
test "whatever is lost, everyone gets everything, and nobody speaks out of turn" (seed: u32) {
  plan = random_scenario(seed)
  var sent_at = List<Time>(), copies = Set<(NodeId, Int)>()
  var held = Set<(NodeId, Int)>(), may_answer = Set<(NodeId, Int)>()
  for event in events_of(plan, seed) {
    Multicast { serial, sender, label } = event.multicast
    match event.what {
      :sent => sent_at.push(event.at)
      :heard => {
        expect event.at == sent_at[serial] + path_delay(plan, sender, event.site)
        expect event.site != sender and not copies.has((event.site, serial))
        copies.add((event.site, serial))
      }
      else => continue
    }

    key: (NodeId, Int) = (event.site, label.packet else continue)
    if event.what is :sent and label.kind is :request { expect not held.has(key) }
    if event.what is :sent and label.kind is :repair { expect may_answer.has(key) }
    if label.kind is :request {
      if held.has(key) { may_answer.add(key) }
    } else {
      held.add(key)
      may_answer.swap_remove(key)
    }
  }

  expect held.size == plan.tree.sites.count(site => site.role is :member) * plan.packet_count
}

// How many messages of a kind were sent for the packets from first to last.
fn count_sent(events: [Event], kind: Kind, first: Int, last: Int) -> Int {
  labels = events.filter(event => event.what is :sent).map(event => event.multicast.label)
  labels.count(
    label => label.kind == kind and label.packet is some(packet) and first <= packet <= last
  )
}

const star = """
  source s
  router hub under s 5ms
  receivers 30 leaf under hub 5ms
  status every 20s
  send 81 every 1s

  """

test "duplicates die down as the timers adapt" {
  (link, kind) = each(("s to hub", Kind.request), ("hub to leaf1", Kind.repair))
  var text = "{star}"
  for packet in 2..=80 by 2 { text += "drop original {packet} from {link}\n" }
  events = events_of(scenario.parse(text), each(1..=3))

  expect count_sent(events, kind, 2, 2) >= 10
  expect count_sent(events, kind, 42, 80) <= 2 * 20
}

test "a seed repeats its run, and another seed doesn't" {
  plan = random_scenario(5)
  expect events_of(plan, 1) == events_of(plan, 1) and events_of(plan, 1) != events_of(plan, 2)
}

test "a run that's stopped early says so" {
  plan = scenario.parse(chain + "drop all from holder to near during 3s..1h")
  outcome = run(plan, 1, 10s, event => { expect event.at <= 10s })
  expect not outcome.is_complete and outcome.ended_at == 10s
}
