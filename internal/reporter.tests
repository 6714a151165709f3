fn holding(buttons: [Button]) -> Packet { Packet { buttons: Buttons.of(buttons) } }

// A reporter that's sure of a mouse, and has reported that these buttons are down.
fn sure_with(buttons: [Button]) -> Reporter {
  var reporter = Reporter.new(:mouse)
  reporter.become_sure(:mouse)
  reporter.report(holding(buttons))
  reporter.clear()
  reporter
}

test "the pointer moves before the buttons change" {
  var reporter = sure_with([:left, :back])
  reporter.report(Packet { ..holding([:right, :back]), motion: Motion { dx: 2 } })
  expect reporter.events() == [:move(Motion { dx: 2 }), :release(:left), :press(:right)]
}

test "a packet that changes nothing makes no event" {
  var reporter = sure_with([:left])
  reporter.report(holding([:left]))
  expect reporter.events().is_empty()
}

test "in doubt a release goes through, and a press waits until the alignment is sure" {
  var reporter = sure_with([:left])
  reporter.doubt()
  reporter.report(holding([:right]))
  expect reporter.events() == [:alignment(:in_doubt), :release(:left)]

  reporter.clear()
  reporter.become_sure(:mouse)
  reporter.report(holding([:right]))
  expect reporter.events() == [:alignment(:sure), :press(:right)]
}

test "a loss releases the buttons, and they have to come up before they're pressed again" {
  var reporter = sure_with([:left, :forward])
  reporter.lose()
  expect reporter.events() == [:release(:left), :release(:forward), :alignment(:lost)]

  reporter.clear()
  reporter.become_sure(:mouse)
  reporter.report(holding([:left]))
  expect reporter.events() == [:alignment(:sure)]

  reporter.report(holding([]))
  reporter.report(holding([:left]))
  expect reporter.events() == [:alignment(:sure), :press(:left)]
}

test "a format is announced when it changes" {
  var reporter = sure_with([])
  reporter.become_sure(:mouse)
  reporter.become_sure(:touchpad)
  reporter.become_sure(:touchpad)
  expect reporter.events() == [:format(:touchpad)]
}
