// Adds up a run's events: who asked, who repaired, who recovered when, and what it all cost.
import ./losses { Kind }
import ./protocol/messages { NodeId, Packet, Time, Zone }
import ./protocol/node { Reaction }
import ./simulation { Event, Multicast }
import ./tree { source }

// A request or a repair.
pub data Utterance {
  kind: Kind,
  sender: NodeId,
  zone: Zone,
  at: Time,
  is_duplicate: Bool = false,  // An earlier one like it was already on its way to the sender.
  mended: Int = 0,             // The receivers that got the packet from it.
}

pub data Recovery {
  receiver: NodeId,
  noticed_at: Time,  // If nothing else revealed the loss, the repair itself did.
  recovered_at: Time,
  repairer: NodeId,
  zone: Zone,  // The repair's.
}

// What followed the loss of one packet.
pub data History {
  utterances: Map<Int, Utterance> = Map(),  // By serial number, in the order that they were sent.
  recoveries: List<Recovery> = [],
}

pub data Traffic { sent: Int = 0, duplicates: Int = 0, crossings: Int = 0, drops: Int = 0 }

pub type Ledger {
  pub readonly published_at: Map<Packet, Time> = Map(),
  pub readonly histories: Map<Packet, History> = Map(),  // Only for packets that were asked for.
  pub readonly repair_copies: Int = 0,  // One for each member that heard each repair.
  by_kind: List<Traffic>,  // Nearly every event counts here, so a Map would be slow.
  declared_zone_crossings: Map<Zone, Int> = Map(),
  noticed_at: Map<(NodeId, Packet), Time> = Map(),

  // The serials of each member's own messages that haven't been marked as duplicates, oldest first.
  unmarked: Map<(NodeId, Kind, Packet), List<Int>> = Map(),
}

pub fn Ledger.new() -> Ledger { Ledger { by_kind: List.filled(Kind.all.size, Traffic {}) } }

pub fn Ledger.traffic(self, kind: Kind) -> Traffic { @by_kind[Int(kind)] }

pub fn Ledger.record(edit self, event: Event) {
  kind = event.multicast.label.kind
  match event.what {
    :sent => @record_sent(event)
    :forwarded(_) => {
      @by_kind[Int(kind)].crossings += 1
      if event.multicast.zone != source { @declared_zone_crossings.increment(event.multicast.zone) }
    }
    :dropped(_) => @by_kind[Int(kind)].drops += 1
    :heard => @record_heard(event)
    :reacted(reaction, _) => @record_reaction(event, reaction)
  }
}

// The link crossings of the requests and the repairs that were sent to a zone.
pub fn Ledger.crossings_in(self, zone: Zone) -> Int {
  if zone != source { return @declared_zone_crossings.get(zone) else 0 }

  // Counting the whole group's would slow down every original and status, which go there too. Only
  // requests and repairs go to a declared zone, so the whole group's are the rest of those.
  in_every_zone = @traffic(:request).crossings + @traffic(:repair).crossings
  in_every_zone - @declared_zone_crossings.values().sum()
}

fn Ledger.record_sent(edit self, event: Event) {
  (kind, serial) = (event.multicast.label.kind, event.multicast.serial)
  @by_kind[Int(kind)].sent += 1
  packet = event.multicast.label.packet else return
  if kind is :original {
    @published_at[packet] = event.at
    return
  }

  edit history = @histories.get_or_insert_by(packet, () => History {})
  history.utterances[serial] = Utterance {
    kind,
    sender: event.site,
    zone: event.multicast.zone,
    at: event.at,
  }

  @unmarked.get_or_insert((event.site, kind, packet), []).push(serial)
}

fn Ledger.record_heard(edit self, event: Event) {
  if event.multicast.label.kind is :repair { @repair_copies += 1 }
  @mark_duplicates(event.site, event.multicast)
}

// Serials follow the order of sending. So if the hearer has sent a like message with a higher one,
// it did that while the message that it now hears was on its way, and its own is a duplicate.
fn Ledger.mark_duplicates(edit self, hearer: NodeId, heard: Multicast) {
  kind = heard.label.kind
  packet = heard.label.packet else return
  edit unmarked = @unmarked.get((hearer, kind, packet)) else return
  while unmarked.last() is some(own) and own > heard.serial {
    @histories[packet].utterances[own].is_duplicate = true
    @by_kind[Int(kind)].duplicates += 1

    // Many earlier messages may have been on their way, but each duplicate only counts once.
    _ = unmarked.pop()
  }
}

fn Ledger.record_reaction(edit self, event: Event, reaction: Reaction) {
  key = (event.site, reaction.packet)
  if reaction.step is :noticed { @noticed_at[key] = event.at }
  if reaction.step is :received and event.multicast.label.kind is :repair {
    edit history = @histories[reaction.packet]
    history.utterances[event.multicast.serial].mended += 1
    history.recoveries.push(Recovery {
      receiver: event.site,
      noticed_at: @noticed_at.swap_remove(key) else event.at,
      recovered_at: event.at,
      repairer: event.multicast.sender,
      zone: event.multicast.zone,
    })
  }
}
