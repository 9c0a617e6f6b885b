// A plain version of the report, written from README.md. It searches a run's events for what was
// sent, heard and dropped, and takes no Node's or Ledger's word for anything.
import ./losses { Kind }
import ./protocol/messages { NodeId, Time }
import ./samples { path_delay }
import ./scenario { Scenario }
import ./simulation { Event }

// The words of each line that has any, with no commas, so that layout doesn't matter.
pub fn words_of(text: Str) -> List<Text> {
  lines = text.replace(",", "").lines().map(line => line.words().list().join(" "))
  lines.filter(line => not line.is_empty())
}

// The first copy of a packet to reach a member, and when the member first knew of the packet.
data Arrival { event: Event, knew_at: Time }

pub type Retelling {
  plan: Scenario,
  events: List<Event>,
  sent: List<Event>,  // By serial number.
  arrivals: List<Arrival>,
  duplicates: Set<Int>,
}

pub fn Retelling.new(plan: Scenario, events: [Event]) -> Retelling {
  var sent = List<Event>(), arrivals = List<Arrival>(), duplicates = Set<Int>()

  // When each site learned of packet 1, 2 and so on, and the last packet that each message reveals.
  var learned_at = List.filled(plan.tree.sites.size, List<Time>()), reveals = List<Int>()
  for event in events {
    (serial, label) = (event.multicast.serial, event.multicast.label)
    edit known = learned_at[event.site]
    if event.what is :sent {
      sent.push(event)
      reveals.push(label.packet else known.size)
    } else if event.what is not :heard {
      continue
    }

    known.grow_to(reveals[serial], event.at)
    packet = label.packet else continue
    if label.kind is not :request and not has_arrived(arrivals, event.site, packet) {
      arrivals.push(Arrival { event, knew_at: known[packet - 1] })
    }

    for own in sent[serial + 1..] {
      if own.site == event.site and own.multicast.label == label {
        duplicates.add(own.multicast.serial)
      }
    }
  }

  Retelling { plan, events, sent, arrivals, duplicates }
}

fn has_arrived(arrivals: [Arrival], site: NodeId, packet: Int) -> Bool {
  arrivals.any(one => one.event.site == site and one.event.multicast.label.packet == packet)
}

pub fn Retelling.summary(self, is_complete: Bool, ended_at: Time) -> List<Text> {
  members = List
    .filled_by(@plan.tree.sites.size, id => id)
    .filter(id => @plan.tree.sites[id].role is :member)
  published = @sent_of(:original).size
  subject = "{counted(published, "packet")} to {counted(members.size - 1, "receiver")} and"
  var lines: List<Text> = [
    if is_complete {
      "Delivered {subject} finished at {ms(ended_at)} ms."
    } else {
      "Sent {subject} stopped unfinished at {ms(ended_at)} ms."
    },
  ]

  lines.push(
    if @sent_of(:request).is_empty() {
      "Nobody asked for a repair."
    } else {
      "Packet Asked Repaired Recovered Unnoticed ms Delay ms: min median max"
    }
  )
  for packet in 1..=published {
    if not @utterances(packet).is_empty() { lines.push(@loss_row(packet)) }
  }

  for packet in 1..=published {
    lacking = members.filter(id => not has_arrived(@arrivals, id, packet))
    if not lacking.is_empty() {
      lines.push("Packet {packet} hasn't reached {@names(lacking)}.")
    }
  }

  lines + @traffic() + @redundancy() + @zones()
}

pub fn Retelling.details(self) -> List<Text> {
  var said: List<Text> = ["Packet Message Sender At ms Mended Duplicate"]
  has_zones = @plan.tree.zones.size > 0
  if has_zones { said[0] += " Zone" }
  var recovered: List<Text> = ["Packet Receiver Repairer Unnoticed ms Delay ms"]
  for packet in 1..=@plan.packet_count {
    for event in @utterances(packet) {
      kind = event.multicast.label.kind
      mended = if kind is :repair { "{@mended_by(event)}" } else { "-" }
      duplicate = if @duplicates.has(event.multicast.serial) { "yes" } else { "no" }
      said.push("{packet} {kind.name} {@names([event.site])} {ms(event.at)} {mended} {duplicate}")
      if has_zones { said[said.size - 1] += " {@names([event.multicast.zone])}" }
    }

    for one in @recoveries(packet) {
      names = @names([one.event.site, one.event.multicast.sender])
      recovered.push("{packet} {names} {ms(@unnoticed(packet, one))} {ms(one.delay())}")
    }
  }

  said + recovered
}

fn Retelling.loss_row(self, packet: Int) -> Text {
  var row = "{packet}"
  for kind in [Kind.request, Kind.repair] {
    said = @utterances(packet).filter(event => event.multicast.label.kind == kind)
    row += " {@names(said.map(event => Int(event.site)))}"
  }

  recoveries = @recoveries(packet)
  row += " {recoveries.size}"
  unnoticed = recoveries.map(one => @unnoticed(packet, one)).max() else return row
  delays = recoveries.map(one => one.delay()).sorted()
  "{row} {ms(unnoticed)} {ms(delays[0])} {median_and_max(delays)}"
}

fn median_and_max(delays: [Duration]) -> Text {
  var middle = copy delays
  while middle.size > 2 { middle = copy middle[1..middle.size - 1] }

  median = middle.sum(delay => delay.micros()) / middle.size * 1us
  "{ms(median)} {ms(delays[delays.size - 1])}"
}

fn Retelling.traffic(self) -> List<Text> {
  var lines: List<Text> = ["Message Sent Duplicates Link crossings Drops"]
  for kind in Kind.all {
    of_kind = @events.filter(event => event.multicast.label.kind == kind)
    duplicates = @sent_of(kind).count(event => @duplicates.has(event.multicast.serial))
    crossings = of_kind.count(event => event.what is :forwarded(_))
    drops = of_kind.count(event => event.what is :dropped(_))
    lines.push("{kind.name} {@sent_of(kind).size} {duplicates} {crossings} {drops}")
  }

  lines
}

fn Retelling.redundancy(self) -> List<Text> {
  repairs = @sent_of(:repair)
  if repairs.is_empty() { return [] }

  copies = @events.count(event => event.what is :heard and event.multicast.label.kind is :repair)
  useful = repairs.sum(repair => @mended_by(repair))
  idle = repairs.count(repair => @mended_by(repair) == 0)
  [
    "Repairs that mended nobody: {idle} of {repairs.size}",
    "Repair copies that reached a holder: {copies - useful} of {copies}",
  ]
}

fn Retelling.zones(self) -> List<Text> {
  if @plan.tree.zones.size == 0 { return [] }

  var lines: List<Text> = ["Zone Requests Repairs Link crossings Recovered Delay ms: median max"]
  for zone in @plan.tree.zones.keys() + [0] {
    here = @events.filter(
      event => event.multicast.zone == zone and event.multicast.label.kind is :request | :repair
    )
    var row = @names([zone])
    for kind in [Kind.request, Kind.repair] {
      row += " {here.count(event => event.what is :sent and event.multicast.label.kind == kind)}"
    }

    delays = @arrivals
      .filter(one => one.event.what is :heard and here.has(one.event))
      .map(one => one.delay())
    row += " {here.count(event => event.what is :forwarded(_))} {delays.size}"
    lines.push(if delays.is_empty() { row } else { "{row} {median_and_max(delays.sorted())}" })
  }

  lines
}

fn Retelling.sent_of(self, kind: Kind) -> List<Event> {
  @sent.filter(event => event.multicast.label.kind == kind)
}

fn Retelling.utterances(self, packet: Int) -> List<Event> {
  about = @sent.filter(event => event.multicast.label.packet == packet)
  about.filter(event => event.multicast.label.kind is not :original)
}

fn Retelling.recoveries(self, packet: Int) -> List<Arrival> {
  about = @arrivals.filter(one => one.event.multicast.label.packet == packet)
  about.filter(one => one.event.multicast.label.kind is :repair)
}

fn Retelling.mended_by(self, repair: Event) -> Int {
  @arrivals.count(one => one.event.multicast == repair.multicast)
}

fn Retelling.unnoticed(self, packet: Int, arrival: Arrival) -> Duration {
  published_at = @plan.start + @plan.packet_interval * (packet - 1)
  arrival.knew_at - published_at - path_delay(@plan, 0, arrival.event.site)
}

fn Arrival.delay(self) -> Duration { @event.at - @knew_at }

fn Retelling.names(self, ids: [Int]) -> Text {
  var words = ids.first_items(3).map(id => "{@plan.tree.sites[id].name}")
  if ids.size > 3 { words.push("+{ids.size - 3} more") }
  if words.is_empty() { "-" } else { words.join(" ") }
}

fn counted(count: Int, noun: Str) -> Text {
  if count == 1 { "1 {noun}" } else { "{count} {noun}s" }
}

fn ms(time: Duration) -> Text { (F64(time.micros()) / 1000.0).to_fixed(3) }
