// The loss script, which decides which messages fail to cross a link.
import ./protocol/messages { Message, NodeId, Packet, Time, end_of_time }
import ./spans { SpanIndex }

pub type Kind = original | request | repair | status

// What the script and the report see of a message. A status has no packet.
pub data Label { kind: Kind, packet: Packet? = none }

pub fn Label.of(message: Message) -> Label {
  match message {
    :original(packet) => Label { kind: :original, packet }
    :request(packet, _, _) => Label { kind: :request, packet }
    :repair(packet, _, _) => Label { kind: :repair, packet }
    :status(_) => Label { kind: :status }
  }
}

pub data PacketRange { first: Packet, last: Packet }

// Every rule runs out, so every packet can be recovered in the end.
pub type Extent =
  | times(Int)                      // This many messages with each label.
  | during(start: Time, end: Time)  // All that enter the link from start, and before end.

pub data Rule {
  line_number: Int,
  from: NodeId,
  to: NodeId,
  kind: Kind? = none,            // None for every kind.
  packets: PacketRange? = none,  // None for every message, with or without a packet.
  extent: Extent = :times(1),
}

fn Rule.covers(self, label: Label) -> Bool {
  if @kind is some(kind) and kind != label.kind { return false }
  range = @packets else return true
  label.packet is some(packet) and range.first <= packet <= range.last
}

type ActiveRule { rule: Rule, dropped: Map<Label, Int> = Map() }

fn ActiveRule.applies(self, label: Label, now: Time) -> Bool {
  @rule.covers(label) and match @rule.extent {
    :times(limit) => (@dropped.get(label) else 0) < limit
    :during(start, end) => start <= now < end
  }
}

// The positions of one link's rules, since a script may have a line for each of many thousand
// losses. A rule is filed by its packets if it names any, and otherwise by its microseconds.
type LinkIndex { by_packet: SpanIndex = SpanIndex(), by_time: SpanIndex = SpanIndex() }

pub type Losses { rules: List<ActiveRule>, by_link: Map<(NodeId, NodeId), LinkIndex> }

pub fn Losses.new(rules: [Rule]) -> Losses {
  var by_link = Map<(NodeId, NodeId), LinkIndex>()
  for position, rule in rules {
    edit link = by_link.get_or_insert((rule.from, rule.to), LinkIndex {})
    if rule.packets is some(range) {
      link.by_packet.add(position, range.first, range.last)
    } else if rule.extent is :during(start, end) {
      link.by_time.add(position, start.micros(), end.micros())
    } else {
      link.by_time.add(position, 0, end_of_time.micros())
    }
  }

  Losses { rules: rules.map(rule => ActiveRule { rule }), by_link }
}

// Whether a message that enters a link now is lost. The first rule that applies is charged for it.
pub fn Losses.drops(edit self, label: Label, from: NodeId, to: NodeId, now: Time) -> Bool {
  link = @by_link.get((from, to)) else return false
  var first = link.by_time.lowest(now.micros(), at => @rules[at].applies(label, now))
  if label.packet is some(packet)
      and link.by_packet.lowest(packet, at => @rules[at].applies(label, now)) is some(position) {
    first = min(first else position, position)
  }

  charged = first else return false
  @rules[charged].dropped.increment(label)
  true
}

// The lines whose rules have dropped nothing, which often means that they point the wrong way.
pub fn Losses.idle_lines(self) -> List<Int> {
  @rules.filter(active => active.dropped.is_empty()).map(active => active.rule.line_number)
}
