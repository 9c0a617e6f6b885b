// Words a run's events one at a time, for --trace.
import ./protocol/messages { Time }
import ./protocol/node { Reaction }
import ./report { milliseconds }
import ./simulation { Event }
import ./tree { Tree }

// Returns none for routine events, such as a status that tells nobody anything new.
pub fn line(event: Event, network: Tree) -> Text? {
  action = match event.what {
    :forwarded(_) | :heard => return none
    :sent if event.multicast.label.kind is :status => return none
    :sent => "sends {subject(event)}"
    :dropped(to) => "loses {attributed(event, network)} on the link to {network.name(to)}"
    :reacted(reaction, due) => {
      if reaction.step is :received and event.multicast.label.kind is :original { return none }
      "hears {attributed(event, network)}: {describe(reaction, due)}"
    }
  }

  "{milliseconds(event.at).pad_start(10)}  {network.name(event.site)} {action}"
}

fn subject(event: Event) -> Text {
  label = event.multicast.label
  if label.packet is some(packet) { "{label.kind.name} {packet}" } else { "{label.kind.name}" }
}

fn attributed(event: Event, network: Tree) -> Text {
  "{network.name(event.multicast.sender)}'s {subject(event)}"
}

fn describe(reaction: Reaction, due: Time?) -> Text {
  step = match reaction.step {
    :noticed => "misses {reaction.packet}, and will ask"
    :postponed => "holds back, and will ask"
    :received => "recovers it"
    :offered => "will answer"
    :canceled => "cancels its answer"
  }

  if due is some(at) { "{step} at {milliseconds(at)}" } else { step }
}
