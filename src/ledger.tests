import ./samples { each_scenario, events_of }
import ./scenario

fn ledger_of(events: [Event]) -> Ledger {
  var ledger = Ledger()
  for event in events { ledger.record(event) }
  ledger
}

fn ledger_for(text: Str) -> Ledger { ledger_of(events_of(scenario.parse(text), 1)) }

test "a retry after a lost repair isn't a duplicate" {
  ledger = ledger_for("""
    source s
    receiver a under s 10ms
    send 2 every 1ms
    drop original 1 from s to a
    drop repair from s to a
    """)
  expect ledger.traffic(:original) == Traffic { sent: 2, crossings: 1, drops: 1 }
  expect ledger.traffic(:request) == Traffic { sent: 2, crossings: 2 }
  expect ledger.traffic(:repair) == Traffic { sent: 2, crossings: 1, drops: 1 }
  expect ledger.histories[1].utterances.values().map(said => said.mended) == [0, 0, 0, 1]
  expect ledger.histories[1].recoveries.map(recovery => recovery.noticed_at) == [3011ms]
}

test "of two requests that cross, only the later is a duplicate" {
  ledger = ledger_for("""
    source s
    receivers 2 a under s 10ms
    send 2 every 1ms
    drop original 1 from s to a1
    drop original 1 from s to a2
    """)
  said = ledger.histories[1].utterances.values()
  expect said.map(one => one.kind) == [:request, :request, :repair]
  expect said.map(one => one.is_duplicate) == [false, true, false]
  expect said[2].mended == 2 and ledger.repair_copies == 2
}

test "the ledger agrees with a plain search of the events" (seed: u32) {
  plan = each_scenario(seed)
  all_events = events_of(plan, seed)
  ledger = ledger_of(all_events)
  events = all_events.filter(event => event.multicast.label.kind != :status)
  heard = events.filter(event => event.what is :heard)

  for kind in [Kind.request, Kind.repair] {
    sent = events.filter(event => event.what is :sent and event.multicast.label.kind == kind)
    duplicates = sent.count(own => heard.any(other => {
      other.site == own.site
        and other.multicast.label == own.multicast.label
        and other.multicast.serial < own.multicast.serial
        and (events.find(other) else panic("listed")) > (events.find(own) else panic("listed"))
    }))

    expect ledger.traffic(kind).sent == sent.size and ledger.traffic(kind).duplicates == duplicates
  }

  // A receiver recovers a packet if it missed the original, from the first repair that it hears.
  for packet in 1..=plan.packet_count {
    var holders: List<NodeId> = [0], expected = List<(NodeId, Time, NodeId)>()
    for event in heard {
      label = event.multicast.label
      if label.packet != packet or label.kind is :request or holders.has(event.site) { continue }
      holders.push(event.site)
      if label.kind is :repair {
        expected.push((event.site, event.at, event.multicast.sender))
      }
    }

    history = ledger.histories.get(packet) else History {}
    expect history.recoveries.map(one => (one.receiver, one.recovered_at, one.repairer)) == expected
  }
}
