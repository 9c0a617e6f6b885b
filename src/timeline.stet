// Words a run's events one at a time, for --trace.
import ./protocol/messages { Time }
import ./protocol/node { Reaction }
import ./report { milliseconds }
import ./simulation { Event }
import ./tree { Tree, source }

// Returns none for routine events, such as a status that tells nobody anything new.
pub fn line(event: Event, network: Tree) -> Text? {
  action = match event.what {
    :forwarded(_) | :heard => return none
    :sent if event.multicast.label.kind is :status => return none
    :sent => "sends {subject(event, network)}"
    :dropped(to) => "loses {attributed(event, network)} on the link to {network.name(to)}"
    :reacted(reaction, due) => {
      if reaction.step is :received and event.multicast.label.kind is :original { return none }
      "hears {attributed(event, network)}: {describe(reaction, due)}"
    }
  }

  "{milliseconds(event.at).pad_start(10)}  {network.name(event.site)} {action}"
}

fn subject(event: Event, network: Tree) -> Text {
  (label, zone) = (event.multicast.label, event.multicast.zone)
  packet = label.packet else return "{label.kind.name}"
  if zone == source { return "{label.kind.name} {packet}" }
  "{label.kind.name} {packet} in {network.name(zone)}"
}

fn attributed(event: Event, network: Tree) -> Text {
  "{network.name(event.multicast.sender)}'s {subject(event, network)}"
}

fn describe(reaction: Reaction, due: Time?) -> Text {
  step = match reaction.step {
    :noticed => "misses {reaction.packet}, and will ask"
    :postponed => "holds back, and will ask"
    :received => "recovers it"
    :offered => "will answer"
    :canceled => "cancels its answer"
  }

  if due is some(at) { "{step} at {milliseconds(at)}" } else { step }
}
