import ./fixtures { all, listed }

fn holding(buttons: [Button]) -> Packet { Packet { buttons: Buttons.of(buttons) } }

type Call = become_sure(Format) | doubt | lose | report(Packet)

// Returns the events that the calls cause in a reporter that's sure of a mouse with buttons down.
fn events_after(buttons: [Button], calls: [Call]) -> List<Event> {
  var reporter = Reporter.new(listed(:mouse), all), events = List<Event>()
  reporter.become_sure(listed(:mouse), all, _ => {})
  reporter.report(holding(buttons), _ => {})
  for call in calls {
    match call {
      :become_sure(format) => reporter.become_sure(listed(format), all, event => events.push(event))
      :doubt => reporter.doubt(event => events.push(event))
      :lose => reporter.lose(event => events.push(event))
      :report(packet) => reporter.report(packet, event => events.push(event))
    }
  }

  events
}

test "the pointer moves before the buttons change" {
  packet = Packet { ..holding([:right, :back]), motion: Motion { dx: 2 } }
  events = events_after([:left, :back], [:report(packet)])
  expect events == [:move(Motion { dx: 2 }), :release(:left), :press(:right)]
}

test "a packet that changes nothing makes no event" {
  expect events_after([:left], [:report(holding([:left]))]).is_empty()
}

test "in doubt a release goes through, and a press waits until the alignment is sure" {
  right = Call.report(holding([:right]))
  events = events_after([:left], [:doubt, right, :become_sure(:mouse), right])
  expect events == [:alignment(:in_doubt), :release(:left), :alignment(:sure), :press(:right)]
}

test "a loss releases the buttons, and they have to come up before they're pressed again" {
  events = events_after([:left, :forward], [:lose])
  expect events == [:release(:left), :release(:forward), :alignment(:lost)]

  left = Call.report(holding([:left]))
  still_held: List<Call> = [:lose, :become_sure(:mouse), left]
  expect events_after([:left], still_held).last() == :alignment(:sure)
  expect events_after([:left], still_held + [:report(holding([])), left]).last() == :press(:left)
}

test "a button that was only seen up in an alignment that's then lost isn't pressed again" {
  left = Call.report(holding([:left]))
  misread: List<Call> = [:doubt, :report(holding([])), :lose, :become_sure(:mouse), left]
  expect events_after([:left], misread).last() == :alignment(:sure)
}

test "a format is announced when it changes" {
  events =
    events_after([], [:become_sure(:mouse), :become_sure(:touchpad), :become_sure(:touchpad)])
  expect events == [:format(:touchpad)]
}
