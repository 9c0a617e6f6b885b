// A plain version of how a member's windows adapt, written from README.md and NOTES.md. It sees
// only what the member hears, says and reacts to, and shares no code with it.
import ./messages { Attempt, Depth, Message, NodeId, Packet, Time, Zone, Zones }
import ./node { Reaction }
import ./pacing { Speaker }

// A request or a repair. One that the member sent itself came from no distance.
data Said { packet: Packet, attempt: Attempt, at: Time, distance: Duration?, had_begun: Bool }

data Round { packet: Packet, began: Time, distance: Duration, said: List<Said> = [] }

type PlainWindow {
  spread: Int,
  speaker: Speaker,
  round: Round? = none,
  begun: List<Packet> = [],
  history: List<Said> = [],
  judged: Size = 0,  // How much of that came before the window last adapted.
}

fn PlainWindow.new(speaker: Speaker) -> PlainWindow {
  PlainWindow { spread: if speaker is :asker { 200 } else { 100 }, speaker }
}

// The member has joined this zone's round for the packet, whose waits go by `distance`.
fn PlainWindow.begin(edit self, packet: Packet, now: Time, distance: Duration, farthest: Duration) {
  @begun.push(packet)
  if @round is some(last) {
    first = last.said.first() else return
    if now <= first.at + farthest + farthest { return }

    var noisy = List<Packet>()
    for index in @judged..@history.size {
      said = @history[index]
      if said.had_begun and is_duplicate(said, @history[..index]) { noisy.push(said.packet) }
    }

    @judged = @history.size
    duplicates = noisy.map(one => noisy.count(other => other == one)).max() else 0
    eighths = if duplicates > 8 { 8 } else { duplicates }
    wanted = if @speaker is :source {
      100
    } else if duplicates > 0 {
      @spread * (8 + eighths) / 8
    } else if @speaker is :holder and first.at - last.began < last.distance {
      @spread
    } else if first.at - last.began > last.distance * 8 {
      @spread / 2
    } else {
      (@spread * 7).ceil_div(8)
    }

    @spread = wanted.clamp(100, 100_000)
  }

  @round = Round { packet, began: now, distance }
}

// The latest opening is the first message that had the highest attempt so far.
fn is_duplicate(said: Said, before: [Said]) -> Bool {
  earlier = before.filter(one => one.packet == said.packet)
  highest = earlier.map(one => one.attempt).max()
  opening = earlier.first_where(one => one.attempt == highest) else return false
  away = said.distance else return false
  said.attempt <= opening.attempt and said.at <= opening.at + away + away
}

fn PlainWindow.note(edit self, packet: Packet, attempt: Attempt, at: Time, distance: Duration?) {
  said = Said { packet, attempt, at, distance, had_begun: @begun.has(packet) }
  @history.push(said)
  if edit @round is some(round) and round.packet == packet { round.said.push(said) }
}

fn PlainWindow.next_attempt(self, packet: Packet) -> Int {
  earlier = @history.filter(said => said.packet == packet).map(said => Int(said.attempt))
  (earlier.max() else 0) + 1
}

// The member has left the round, which is forgotten if nobody spoke in it.
fn PlainWindow.end(edit self, packet: Packet) {
  if @round is some(round) and round.packet == packet and round.said.is_empty() { @round = none }
}

// Follows a member from zone to zone, and passes each message to the window that it belongs to.
pub type PlainMember {
  zones: Zones,
  requests: List<PlainWindow>,  // By depth, as are the next two.
  repairs: List<PlainWindow>,
  longest: List<Duration?>,
  measured: Map<NodeId, Duration> = Map(),
  asking_in: Map<Packet, Depth> = Map(),     // The zone of each timer for a request.
  answering_in: Map<Packet, Depth> = Map(),  // And of the latest timer for each repair.
}

pub fn PlainMember.new(id: NodeId, zones: Zones) -> PlainMember {
  PlainMember {
    zones,
    requests: List.filled(zones.size, PlainWindow(:asker)),
    repairs: List.filled(zones.size, PlainWindow(if id == zones[0] { :source } else { :holder })),
    longest: List.filled(zones.size, none),
  }
}

pub fn PlainMember.request_spreads(self) -> List<Int> { @requests.map(window => window.spread) }

pub fn PlainMember.repair_spreads(self) -> List<Int> { @repairs.map(window => window.spread) }

pub fn PlainMember.measure(edit self, peer: NodeId, distance: Duration, peer_zones: [Zone]) {
  @measured[peer] = distance
  for depth, zone in @zones {
    if peer_zones.has(zone) { @longest[depth] = max(@longest[depth] else 0s, distance) }
  }
}

// The packet's timer has gone off. Returns what the member has to send.
pub fn PlainMember.send(edit self, packet: Packet, now: Time) -> Message {
  if @asking_in.get(packet) is some(depth) {
    attempt = @requests[depth].next_attempt(packet)
    @requests[depth].note(packet, attempt, now, none)
    if depth > 0 { @ask_in(depth - 1, packet, now) }
    return :request(packet, attempt, @zones[depth])
  }

  depth = @answering_in[packet]
  attempt = @repairs[depth].next_attempt(packet)
  @repairs[depth].note(packet, attempt, now, none)
  :repair(packet, attempt, @zones[depth])
}

pub fn PlainMember.hear(
  edit self,
  sender: NodeId,
  message: Message,
  reactions: [Reaction],
  now: Time,
) {
  for reaction in reactions {
    if reaction.step is :noticed { @ask_in(@zones.size - 1, reaction.packet, now) }
    if reaction.step is :received {
      for edit window in @requests { window.end(reaction.packet) }
      @asking_in.swap_remove(reaction.packet)
    }
  }

  :request(packet, attempt, zone) | :repair(packet, attempt, zone) = message else return
  depth = @zones.find(zone) else panic("the member is in that zone")
  distance = @distance_to(sender)
  if message is :repair(_, _, _) {
    @repairs[depth].note(packet, attempt, now, distance)
    if reactions.any(one => one.step is :canceled) { @repairs[@answering_in[packet]].end(packet) }
    return
  }

  if reactions.any(one => one.step is :offered) {
    @repairs[depth].begin(packet, now, distance, @farthest(depth))
    @answering_in[packet] = depth
  }

  // A member that lacks the packet joins the zone that was asked, if that's wider than its own.
  if @asking_in.get(packet) is some(own) and depth < own {
    @requests[own].end(packet)
    @ask_in(depth, packet, now)
  }

  // Once its own zone has been asked, it moves outward.
  @requests[depth].note(packet, attempt, now, distance)
  if @asking_in.get(packet) == depth and depth > 0 { @ask_in(depth - 1, packet, now) }
}

// Begins a zone's round of requests.
fn PlainMember.ask_in(edit self, depth: Depth, packet: Packet, now: Time) {
  span = if depth == 0 { @distance_to(@zones[0]) } else { @farthest(depth) }
  @requests[depth].begin(packet, now, span, @farthest(depth))
  @asking_in[packet] = depth
}

fn PlainMember.distance_to(self, peer: NodeId) -> Duration { @measured.get(peer) else 100ms }

fn PlainMember.farthest(self, depth: Depth) -> Duration { @longest[depth] else 100ms }
