// What the members of a group say to each other. A request or a repair is multicast to one zone
// around its sender, and any other message to all of them.

pub type NodeId = Size

// A part of the tree, named by the site at its top. The whole group is the source's zone.
pub type Zone = NodeId

// The zones around a member, from the whole group in to its smallest.
pub type Zones = List<Zone> where it.size > 0

// A position among those. A zone has the same depth for all of its members.
pub type Depth = Size
pub const whole_group: Depth = 0

// A packet's number. The source counts from 1.
pub type Packet = Int where it >= 1

// Numbers a packet's requests to a zone, and separately its repairs. Each is one more than the
// highest that its sender had sent or heard there, so a retry always has a higher number than the
// message it follows.
pub type Attempt = Int where it >= 1

// A reading of one member's clock. Members needn't agree on when their clocks started.
pub type Time = Duration

// A hundred years. No run goes past this, which keeps clocks far from where a Duration saturates.
pub const end_of_time: Time = 876_000h

// A status was sent at one time by its sender's clock, and heard at another by its hearer's.
pub data Echo { sent_at: Time, heard_at: Time }

pub data Status {
  sent_at: Time,
  highest: Packet?,     // The last packet that the sender knows to exist.
  echoes: List<Echo?>,  // The latest status that it heard from each member, by NodeId.
  zones: Zones,         // The sender's, so that a hearer can tell which of its own they share.
}

pub type Message =
  | original(Packet)
  | request(Packet, Attempt, Zone)
  | repair(Packet, Attempt, Zone)
  | status(Status)

// Where a request or a repair goes. Anything else goes everywhere.
pub fn Message.zone(self) -> Zone? {
  match self {
    :request(_, _, zone) | :repair(_, _, zone) => zone
    :original(_) | :status(_) => none
  }
}

pub spec fn Message.requests(self, packet: Packet) -> Bool {
  self is :request(number, _, _) and number == packet
}

pub spec fn Message.repairs(self, packet: Packet) -> Bool {
  self is :repair(number, _, _) and number == packet
}

// The highest packet number that a message has, or 0.
pub spec fn Message.highest(self) -> Int {
  match self {
    :original(packet) | :request(packet, _, _) | :repair(packet, _, _) => packet
    :status(status) => status.highest else 0
  }
}
