// Why a World's counts of the work that's left are right, so that a run never finishes early, and
// why no message leaves its zone.
part of simulation

// How far `pending_answers` is from what the members themselves have pending.
spec fn World.uncounted_answers(self) -> Int { @nodes.sum(answers_of) - @pending_answers }

spec fn answers_of(entry: Node?) -> Int {
  claim result >= 0

  if entry is some(member) { member.repairer.pending_count() } else { 0 }
}

// How far `undelivered_packets` is from what the members themselves lack.
spec fn World.uncounted_packets(self) -> Int {
  @published() * members_among(@nodes) - @nodes.sum(held_by) - @undelivered_packets
}

spec fn World.published(self) -> Int { @plan.packet_count - @unsent_packets }

spec fn members_among(nodes: [Node?]) -> Int { nodes.count(entry => entry is not none) }

spec fn held_by(entry: Node?) -> Int {
  if entry is some(member) { member.requester.held_count() } else { 0 }
}

// Nobody has heard of a packet that the source hasn't sent, so none can stand in for a missing one.
spec fn World.is_causal(self) -> Bool {
  @nodes_are_causal()
    and @agenda_is_causal()
    and members_among(@nodes) == @plan.tree.receiver_count() + 1
}

spec fn World.nodes_are_causal(self) -> Bool {
  every id, entry in @nodes {
    if entry is some(member) {
      member.highest() <= @published() and (id != source or member.highest() == @published())
    }
  }
}

spec fn World.agenda_is_causal(self) -> Bool {
  every entry in @agenda.items() { is_causal(entry.site, entry.job, @published()) }
}

spec fn is_causal(site: NodeId, job: Job, published: Int) -> Bool {
  match job {
    :arrive(envelope, _) => envelope.message.highest() <= published
    :publish => site == source
    :wake(_) | :send_status => true
  }
}

// If nobody holds more than `count` packets, and the average is `count`, then everyone holds them
// all.
proof fn all_full(nodes: [Node?], count: Int) {
  require every entry in nodes { entry is none or held_by(entry) <= count }

  claim nodes.sum(held_by) <= count * members_among(nodes)
  claim if nodes.sum(held_by) == count * members_among(nodes) {
    every entry in nodes { entry is none or held_by(entry) == count }
  }

  if nodes.size > 0 { all_full(nodes[..nodes.size - 1], count) }
}

// Every member is in each zone that it can send to, and every copy is bound for a site in its zone.
spec fn World.is_confined(self) -> Bool {
  @agenda_is_confined() and every id, entry in @nodes {
    if entry is some(member) {
      every zone in member.distances.zones { @plan.tree.is_in(id, zone) }
    }
  }
}

spec fn World.agenda_is_confined(self) -> Bool {
  every entry in @agenda.items() { is_confined(@plan.tree, entry.site, entry.job) }
}

spec fn is_confined(network: Tree, site: NodeId, job: Job) -> Bool {
  if job is :arrive(envelope, _) { may_carry(network, site, envelope) } else { true }
}

spec fn may_carry(network: Tree, site: NodeId, envelope: Frozen<Envelope>) -> Bool {
  zone = envelope.message.zone() else source
  envelope.multicast.zone == zone and network.is_in(site, zone)
}
