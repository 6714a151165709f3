// A lost byte in the middle of a session, with buttons held through the rests around it.
import formats { Button, Buttons, Format, Packet, built_in }
import random
import realigner { Decoder, Event }
import simulator { Pace }
import ./support/helpers {
  after, by_hand, check_buttons, feed, formats_in, is_within, marking_paces, moves_in, moves_of,
  moving, presses_in, presses_of, sent, timed, without,
}
import ./support/scenes { Listing, any_stroke, has_button, one_of, with_any_buttons }

data Session {
  decoder: Decoder,
  formats: List<Format>,
  format: Format,
  pace: Pace,
  now: Duration = 0s,
  events: List<Event> = [],

  // The buttons that the user holds, and those of them whose press hasn't been reported.
  held: Buttons = Buttons {},
  owed: List<Button> = [],
}

// It begins with a drag of these buttons, which is still held after a rest.
fn Session.new(formats: [Format], format: Format, pace: Pace, buttons: [Button]) -> Session {
  var session = Session { decoder: Decoder.new(formats: formats), formats, format, pace }
  expect presses_in(session.stroke(List.filled(6, moving(1, 0, buttons)))) == buttons
  session
}

// Sends a stroke and then rests. Nothing may be clicked that the user didn't press, no press may
// come twice, and no button may stay down that the user has let go.
fn Session.stroke(edit self, packets: [Packet], lost: Size? = none) -> List<Event> {
  whole = after(@now, sent(packets, @format, @pace))
  var events = feed(edit @decoder, if lost is some(index) { without(whole, index) } else { whole })
  @now += 1s
  @decoder.tick(@now, event => events.push(event))
  @events.extend(events)

  @owed.extend(presses_after(@held, packets))
  @held = packets[packets.size - 1].buttons
  for button in presses_in(events) {
    expect @owed.has(button)
    @owed.remove(@owed.find(button) else panic("it was just found"))
  }

  @owed = Button.all.filter(button => @held.has(button) and @owed.has(button))
  expect Button.all.all(button => @held.has(button) or not @is_down(button))
  expect formats_in(events).all(format => format == @format)
  events
}

fn Session.is_down(self, button: Button) -> Bool {
  @events.count(event => event == :press(button))
    > @events.count(event => event == :release(button))
}

fn presses_after(held: Buttons, packets: [Packet]) -> List<Button> {
  before = [Packet { buttons: held }]
  copy presses_of(before[..] + packets)[presses_of(before).size..]
}

// Lets go, and then clicks twice without moving, so that each packet stands alone.
fn Session.check_clicks_work(edit self) {
  _ = @stroke([moving(0, 0)])
  for button in [Button.left, :right].filter(it => has_button(@format, it)) {
    expect presses_in(@stroke([moving(0, 0, [button])])) == [button]

    // A described format's zeros may pass for headers, which is a doubt until the long pause.
    events = @stroke([moving(0, 0)])
    expect events.filter(event => @formats == built_in or event is not :alignment(_))
      == [:release(button)]
    expect @decoder.alignment() == :sure
  }

  @decoder.finish(event => @events.push(event))
  check_buttons(@events)
}

fn any_session(edit rng: random.Rng, formats: [Format]) -> Session {
  format = one_of(edit rng, formats)
  buttons = Button.all.filter(button => rng.chance(if button is :left { 0.8 } else { 0.15 }))
  Session.new(
    formats,
    format,
    marking_paces[rng.below(marking_paces.size)],
    buttons.filter(it => has_button(format, it)),
  )
}

// Half of these leave the buttons as they are, so that a drag goes on all through them.
fn next_stroke(edit rng: random.Rng, session: Session, held: Buttons) -> List<Packet> {
  size = if rng.chance(0.5) { rng.between(1, 5) } else { rng.between(6, 20) }
  stroke = any_stroke(edit rng, session.format, size, session.formats)
  if rng.chance(0.5) {
    return stroke.map(packet => Packet { ..packet, buttons: held })
  }

  var buttons = held
  with_any_buttons(edit rng, session.format, stroke, edit buttons)
}

test "whichever byte is lost, nothing is clicked twice, and the later strokes are exact" (
  seed: Int,
) {
  listing = each(Listing.all)
  var rng = random.new(seed)
  for _ in 0..10 {
    start = any_session(edit rng, listing.draw(edit rng))
    damaged = next_stroke(edit rng, start, start.held)
    next = next_stroke(edit rng, start, damaged[damaged.size - 1].buttons)
    for lost in 0..damaged.size * start.format.size() {
      var session = copy start
      moves = moves_in(session.stroke(damaged, lost))

      // A lone packet that has lost a byte can be misread.
      expect damaged.size == 1 or is_within(moves, moves_of(damaged))
      expect moves_in(session.stroke(next)) == moves_of(next)
      session.check_clicks_work()
    }
  }
}

test "every click of a hand is reported in the stroke after a damaged one" (seed: Int) {
  listing = each(Listing.all)
  var rng = random.new(seed)
  for _ in 0..10 {
    start = any_session(edit rng, listing.draw(edit rng))
    damaged = next_stroke(edit rng, start, start.held)
    next = [Packet {}] + by_hand(rng.below(1 << 30), start.format, 30)
    for lost in 0..damaged.size * start.format.size() {
      var session = copy start
      _ = session.stroke(damaged, lost)
      expect presses_in(session.stroke(next)) == presses_of(next)
    }
  }
}

test "a drag outlasts a rest, and a byte that's lost after one ends it for good" {
  format = each(built_in)
  drag = List.filled(8, moving(2, 1, [:left]))
  var session = Session.new(built_in, format, timed, [:left])
  expect session.stroke(drag).all(event => event is :move(_))

  expect session.stroke(drag, lost: each(0..8 * format.size())).has(:release(:left))
  expect presses_in(session.stroke(drag)).is_empty() and not session.is_down(:left)
  session.check_clicks_work()
}
