// Generated scenarios, and a way to record a run, for the tests of several modules.
import random
import ./losses { Kind }
import ./protocol/messages { NodeId, Zone }
import ./scenario { Scenario }
import ./simulation { Event }

// A tree of up to 12 sites, whose links lose messages of every kind in both directions.
pub fn random_scenario(seed: Int) -> Scenario {
  var rng = random.new(seed)
  var text = "source n0\nstatus every {rng.between(100, 900)}ms\n"
  text += "send 6 every {rng.between(1, 300)}ms from {rng.below(3)}s\n"
  for id in 1..rng.between(2, 12) {
    (parent, child) = ("n{rng.below(id)}", "n{id}")
    role = if rng.chance(0.25) { "router" } else { "receiver" }
    text += "{role} {child} under {parent} {rng.between(1, 12).pow(2)}ms\n"

    first = rng.between(1, 12)
    text += "drop original {first}..{first + rng.below(3)} from {parent} to {child}\n"
    for link in ["from {parent} to {child}", "from {child} to {parent}"] {
      for kind in Kind.all {
        if rng.chance(0.15) {
          text += "drop {kind.name} {link} times {rng.between(1, 3)}\n"
        }
      }

      start = rng.below(3000)
      if rng.chance(0.15) {
        text += "drop all {link} during {start}ms..{start + 1500}ms\n"
      }
    }
  }

  scenario.parse(text)
}

// The same, with about half of the zones that it could have, declared in any order.
pub fn zoned_scenario(seed: Int) -> Scenario {
  var plan = random_scenario(seed), rng = random.stream(seed, 1)
  var tops = List.filled_by(plan.tree.sites.size - 1, index => index + 1)
  rng.shuffle(edit tops)
  for top in tops {
    if members_of(plan, top).size >= 2 and (plan.tree.zones.is_empty() or rng.chance(0.5)) {
      plan.tree.add_zone(top)
    }
  }

  plan
}

// A test that calls this runs twice, without zones and with them.
pub fn each_zoning(seed: Int) -> Scenario {
  if each(false, true) { zoned_scenario(seed) } else { random_scenario(seed) }
}

// And with this, each of those runs without a limit on asking and with one.
pub fn each_scenario(seed: Int) -> Scenario {
  var plan = each_zoning(seed), rng = random.stream(seed, 2)
  if each(false, true) { plan.ask_limit = rng.between(5, 30).pow(2) * 1ms }
  plan
}

// One of those with a longer stream, in which the links keep losing packets, so that windows adapt.
pub fn each_long_scenario(seed: Int) -> Scenario {
  var plan = Scenario { ..each_scenario(seed), packet_count: 30 }, rng = random.stream(seed, 3)
  for packet in 7..=plan.packet_count {
    to = rng.between(1, plan.tree.sites.size - 1)
    from = plan.tree.sites[to].links[0].to
    lost = losses.PacketRange { first: packet, last: packet }
    plan.rules.push(losses.Rule { ..plan.rules[0], from, to, packets: lost })
  }

  plan
}

// A site is in a zone if its way to the source passes the zone's top.
pub fn is_in(plan: Scenario, site: NodeId, zone: Zone) -> Bool {
  path_delay(plan, site, 0) == path_delay(plan, site, zone) + path_delay(plan, zone, 0)
}

pub fn members_of(plan: Scenario, zone: Zone) -> List<Int> {
  ids = List.filled_by(plan.tree.sites.size, id => id)
  ids.filter(id => plan.tree.sites[id].role is :member and is_in(plan, id, zone))
}

// The events of a run, which has to finish.
pub fn events_of(plan: Scenario, seed: Int) -> List<Event> {
  var events = List<Event>()
  outcome = simulation.run(plan, seed, 1h, event => events.push(event))
  expect outcome.is_complete
  events
}

// The true distance. A site's first link leads to its parent, which has a lower id.
pub fn path_delay(plan: Scenario, a: NodeId, b: NodeId) -> Duration {
  if a == b { return 0s }
  up = plan.tree.sites[max(a, b)].links[0]
  up.delay + path_delay(plan, min(a, b), up.to)
}
