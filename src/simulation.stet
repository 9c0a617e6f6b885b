// Runs a Node at each member of a tree, and carries their messages link by link in simulated time.
part proofs/simulation

import random
import ./losses { Label, Losses }
import ./protocol/messages { Message, NodeId, Packet, Time, Zone, end_of_time }
import ./protocol/node { Node, Reaction, answers_added, packets_added }
import ./scenario { Scenario }
import ./tree { Tree, source }

// One message. Serial numbers follow the order in which messages were sent.
pub data Multicast { serial: Int, sender: NodeId, label: Label, zone: Zone }

// Something that happened to a message at a site.
pub data Event { at: Time, site: NodeId, multicast: Multicast, what: Happening }

pub type Happening =
  | sent
  | forwarded(to: NodeId)
  | dropped(to: NodeId)
  | heard
  | reacted(reaction: Reaction, due: Time?)

pub data Outcome {
  ended_at: Time,
  is_complete: Bool,   // False if the run was stopped with work left to do.
  nodes: List<Node?>,  // By NodeId. A router has none.
  idle_lines: List<Int>,
}

// Runs until every receiver has every packet and the last repair has died away, or else through
// `until`. Passes each event to `observe`, in order.
pub fn run<E>(plan: Scenario, seed: Int, until: Time, observe: fn(Event) fails E) -> Outcome {
  require until <= end_of_time

  // A run isn't finished while anyone is still waiting to answer.
  claim if succeeds and result.is_complete {
    every entry in result.nodes {
      if entry is some(member) {
        every packet: Packet { member.repairer.due(packet) is none }
      }
    }
  }

  // Nor until every member holds every packet.
  claim if succeeds and result.is_complete {
    every entry in result.nodes {
      if entry is some(member) {
        every packet: Packet { member.holds(packet) == (packet <= plan.packet_count) }
      }
    }
  }

  // No member is left out of that, and a run doesn't give up before its time.
  claim if succeeds {
    members_among(result.nodes) == plan.tree.receiver_count() + 1
  }

  claim if succeeds and not result.is_complete { result.ended_at == until }

  var world = World(plan, seed)
  while not world.is_complete() {
    invariant world.uncounted_answers() == 0
    invariant identical(world.plan, plan) and world.is_causal() and world.uncounted_packets() == 0
    invariant world.is_confined()

    entry = world.agenda.pop(comes_before) else panic("the source's next status is on the agenda")
    world.now = min(entry.at, until)
    if entry.at > until { break }
    world.perform(entry.site, entry.job, observe)
  }

  proof all_full(world.nodes, world.published())
  Outcome {
    ended_at: world.now,
    is_complete: world.is_complete(),
    idle_lines: world.losses.idle_lines(),
    nodes: world.nodes,
  }
}

type Envelope { multicast: Multicast, message: Message }
type Job = arrive(envelope: Frozen<Envelope>, from: NodeId) | wake(Packet) | publish | send_status
type Entry { at: Time, order: Int, site: NodeId, job: Job }

// Ties go to the earlier entry, so a link never reorders messages.
fn comes_before(a: Entry, b: Entry) -> Bool { (a.at, a.order) < (b.at, b.order) }

type World {
  plan: read Scenario,
  losses: Losses,
  nodes: List<Node?> = [],
  now: Time = 0s,
  agenda: Heap<Entry> = Heap(),
  entry_count: Int = 0,
  multicast_count: Int = 0,

  // The work that's left. Status messages never stop, so they don't count.
  unsent_packets: Int,
  undelivered_packets: Int = 0,  // One for each receiver that lacks a packet.
  pending_answers: Int = 0,
  copies_in_flight: Int = 0,
}

fn World.new(plan: Scenario, seed: Int) -> World {
  claim result.uncounted_answers() == 0 and result.uncounted_packets() == 0
  claim identical(result.plan, plan) and result.is_causal() and result.is_confined()

  var world = World { plan, losses: Losses(plan.rules), unsent_packets: plan.packet_count }
  world.schedule(plan.start, source, :publish)
  for id, site in plan.tree.sites {
    invariant world.uncounted_answers() == 0
    invariant world.nodes.sum(held_by) == 0 and world.published() == 0
    invariant world.nodes.count(entry => entry is not none)
      == plan.tree.sites[..id].count(each => each.role is :member)
    invariant world.nodes_are_causal() and world.agenda_is_causal()
    invariant world.nodes.size == id and world.is_confined()

    match site.role {
      :router => world.nodes.push(none)
      :member => {
        var rng = random.stream(seed, id)
        world.schedule(rng.below(plan.status_interval.micros()) * 1us, id, :send_status)
        world.nodes.push(Node(id, plan.tree.zones_around(id), rng, plan.ask_limit))
      }
    }
  }

  world
}

fn World.is_complete(self) -> Bool {
  @unsent_packets == 0
    and @undelivered_packets == 0
    and @pending_answers == 0
    and @copies_in_flight == 0
}

fn World.member(self, id: NodeId) -> edit Node { @nodes[id] else panic("only members have timers") }

fn World.schedule(edit self, at: Time, site: NodeId, take job: Job) {
  claim if (old self).agenda_is_causal() and is_causal(site, job, @published()) {
    @agenda_is_causal()
  }

  claim if (old self).agenda_is_confined() and is_confined(@plan.tree, site, job) {
    @agenda_is_confined()
  }

  @agenda.push(Entry { at, order: @entry_count, site, job }, comes_before)
  @entry_count += 1
}

fn World.perform<E>(edit self, site: NodeId, job: Job, observe: fn(Event) fails E) {
  proved require @is_confined() and is_confined(@plan.tree, site, job)

  claim if succeeds { @is_confined() }
  claim if succeeds { @uncounted_answers() == (old self).uncounted_answers() }
  claim if succeeds and (old self).is_causal() and is_causal(site, job, (old self).published()) {
    @is_causal() and @uncounted_packets() == (old self).uncounted_packets()
  }

  match job {
    :arrive(envelope, from) => {
      if envelope.message is not :status(_) { @copies_in_flight -= 1 }
      @forward(site, envelope, from, observe)
      if @nodes[site] is not none { @deliver(site, envelope, observe) }
    }
    :wake(packet) => if @member(site).wake(packet, @now) is some(message) {
      _ = @set_alarm(site, packet)
      if message is :repair(_, _, _) { @pending_answers -= 1 }
      @multicast(site, message, observe)
    }
    :publish => {
      @unsent_packets -= 1
      @undelivered_packets += @plan.tree.receiver_count()
      @multicast(site, :original(@member(site).publish()), observe)
      if @unsent_packets > 0 { @schedule(@now + @plan.packet_interval, site, :publish) }
    }
    :send_status => {
      @multicast(site, :status(@member(site).status(@now)), observe)
      @schedule(@now + @plan.status_interval, site, :send_status)
    }
  }
}

fn World.multicast<E>(
  edit self,
  sender: NodeId,
  take message: Message,
  observe: fn(Event) fails E,
) {
  proved require @plan.tree.is_in(sender, message.zone() else source)

  claim if (old self).agenda_is_confined() { @agenda_is_confined() }
  claim if (old self).agenda_is_causal() and message.highest() <= @published() {
    @agenda_is_causal()
  }

  zone = message.zone() else source
  multicast = Multicast { serial: @multicast_count, sender, label: Label.of(message), zone }
  @multicast_count += 1
  observe(Event { at: @now, site: sender, multicast, what: :sent })
  @forward(sender, Frozen.of(Envelope { multicast, message }), none, observe)
}

// Puts a copy on each of the site's links, apart from the one that it came by, and one that leaves
// its zone.
fn World.forward<E>(
  edit self,
  site: NodeId,
  envelope: Frozen<Envelope>,
  came_from: NodeId?,
  observe: fn(Event) fails E,
) {
  proved require may_carry(@plan.tree, site, envelope)

  // At the edge of its zone, a message neither crosses the link nor meets the loss script.
  claim before Losses.drops(_, _, _, to, _) { (old @plan).tree.is_in(to, envelope.multicast.zone) }
  claim if (old self).agenda_is_confined() { @agenda_is_confined() }
  claim if (old self).agenda_is_causal() and envelope.message.highest() <= @published() {
    @agenda_is_causal()
  }

  multicast = envelope.multicast
  for link in @plan.tree.sites[site].links {
    if link.to == came_from or tree.leaves_zone(multicast.zone, site, link.to) { continue }
    if @losses.drops(multicast.label, site, link.to, @now) {
      observe(Event { at: @now, site, multicast, what: :dropped(link.to) })
      continue
    }

    if envelope.message is not :status(_) { @copies_in_flight += 1 }
    @schedule(@now + link.delay, link.to, :arrive(envelope, site))
    observe(Event { at: @now, site, multicast, what: :forwarded(link.to) })
  }
}

fn World.deliver<E>(
  edit self,
  site: NodeId,
  envelope: Frozen<Envelope>,
  observe: fn(Event) fails E,
) {
  // Nobody hears a request or a repair from outside its zone.
  proved require may_carry(@plan.tree, site, envelope)

  claim if succeeds and (old self).is_confined() { @is_confined() }
  claim if succeeds { @uncounted_answers() == (old self).uncounted_answers() }
  claim if succeeds { @uncounted_packets() == (old self).uncounted_packets() }
  claim if succeeds and (old self).is_causal() and envelope.message.highest() <= @published() {
    @is_causal()
  }

  multicast = envelope.multicast
  observe(Event { at: @now, site, multicast, what: :heard })

  reactions = @member(site).hear(multicast.sender, envelope.message, @now)
  for index, reaction in reactions {
    invariant @uncounted_answers()
      == (old self).uncounted_answers()
        + answers_added(reactions)
        - answers_added(reactions[..index])
    invariant @undelivered_packets == old @undelivered_packets - packets_added(reactions[..index])
    invariant if (old self).agenda_is_causal() { @agenda_is_causal() }
    invariant if (old self).agenda_is_confined() { @agenda_is_confined() }

    match reaction.step {
      :received => @undelivered_packets -= 1
      :offered => @pending_answers += 1
      :canceled => @pending_answers -= 1
      :noticed | :postponed => {}
    }

    due = @set_alarm(site, reaction.packet)
    observe(Event { at: @now, site, multicast, what: :reacted(reaction, due) })
  }
}

fn World.set_alarm(edit self, site: NodeId, packet: Packet) -> Time? {
  due = try @member(site).due(packet)
  @schedule(due, site, :wake(packet))
  due
}
