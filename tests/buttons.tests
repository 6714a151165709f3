// When buttons are pressed and released: presses that are withheld in doubt, and the rules that
// hold whatever a caller does.
import formats { Buttons, Motion, Packet }
import random
import realigner { Alignment, Decoder, Event }
import simulator { Device }
import ./support/helpers {
  BuiltIn, after, by_hand, check_buttons, decode, feed, moves_in, moves_of, moving, presses_in,
  sent, slow_line, sparse, timed, untimed,
}
import ./support/scenes { Listing, any_scene, any_stroke, with_any_buttons }

// What a listener knows. Every packet moves, so each move event says which is being reported.
data Screen {
  packets: List<Packet> = [],
  reported: Size = 0,
  alignment: Alignment,
  down: Buttons = Buttons {},
  expected_down: Buttons = Buttons {},
  late_presses: Size = 0,
}

// When it's sure, the buttons are just the packet's. In doubt, they only come up.
fn Screen.check(edit self, events: [Event]) {
  for event in events {
    match event {
      :move(motion) => {
        expect @down == @expected_down
        packet = @packets[@reported]
        expect motion == packet.motion
        allowed = if @alignment is :sure { packet.buttons } else { @down }
        @expected_down = Buttons { bits: packet.buttons.bits & allowed.bits }
        @reported += 1
      }
      :press(button) => {
        @down = @down.plus(button)
        @late_presses += Int(@reported > 1 and @packets[@reported - 2].buttons.has(button))
      }
      :release(button) => @down = @down.minus(button)
      :alignment(alignment) => @alignment = alignment
      :format(_) => {}
    }
  }

  expect @down == @expected_down
}

test "a withheld press comes with the first packet that's sure, if it's still down" (seed: Int) {
  listing = each(Listing.all)
  var rng = random.new(seed), late_presses = 0
  for _ in 0..100 {
    scene = any_scene(edit rng, listing.draw(edit rng))
    var decoder = copy scene.decoder, screen = Screen { alignment: scene.decoder.alignment() }
    var device = Device { format: scene.format, now: 1s }
    var held = Buttons {}
    for _ in 0..3 {
      device.pace = [timed, untimed, slow_line, sparse][rng.below(4)]
      stroke = any_stroke(edit rng, scene.format, rng.between(1, 30), scene.formats)
      for drawn in with_any_buttons(edit rng, scene.format, stroke, edit held) {
        packet = Packet {
          ..drawn,
          motion: if drawn.motion == Motion {} { Motion { dx: 1 } } else { drawn.motion },
        }

        screen.packets.push(packet)
        device.send(packet)
      }

      var events = feed(edit decoder, replace(edit device.stream, []))
      device.rest(1s)
      decoder.tick(device.now, event => events.push(event))
      screen.check(events)
      expect screen.reported == screen.packets.size
      expect decoder.alignment() is not :sure or screen.down == held
    }

    late_presses += screen.late_presses
  }

  // The test would say nothing if the strokes were never awkward enough to withhold a press.
  expect late_presses > 0
}

// Without pauses, a dx of 9 passes for a header, so the decoder is in doubt while it lasts.
test "a button that comes up and goes down again in doubt is pressed again" {
  packets = List.filled(4, moving(1, 0, [:left]))
    + List.filled(8, moving(9, 0, [:left]))
    + List.filled(4, moving(9, 0))
    + List.filled(12, moving(9, 0, [:left]))
    + List.filled(8, moving(1, 0, [:left]))

  events = decode(sent(packets, :mouse, untimed), :mouse)
  expect events.filter(event => event is not :move(_)) == [
    :alignment(:sure),
    :press(:left),
    :alignment(:in_doubt),
    :release(:left),
    :alignment(:sure),
    :press(:left),
    :release(:left),
    :alignment(:lost),
  ]
}

test "after a doubt without pauses, a press waits for one more packet, and keeps its place" {
  packets = [moving(9, 0)] + List.filled(3, moving(9, 0, [:left])) + List.filled(2, moving(1, 0))
  stream = sent(packets, :mouse, each(untimed, slow_line))
  var decoder = Decoder.new(:mouse)
  step = Event.move(Motion { dx: 9 })
  expect feed(edit decoder, stream[..stream.size - 1]) == [:alignment(:in_doubt), step]
  expect feed(edit decoder, stream[stream.size - 1..]) == [
    :alignment(:sure),
    step,
    :press(:left),
    step,
    step,
    :move(Motion { dx: 1 }),
    :release(:left),
  ]
}

test "a button that a finish released has to be seen up before it's pressed again" {
  (down, up) = (moving(0, 0, [:left]), moving(0, 0))
  var decoder = Decoder.new(:mouse)
  _ = feed(edit decoder, sent([down]))
  decoder.finish(_ => {})
  expect presses_in(feed(edit decoder, sent([down, down, up, down, up, up]))) == [:left]
}

type Gap = Int where 0 <= it <= 25
type Step = byte(u8, Gap) | packets(BuiltIn, Int) | tick(Gap) | finish

test "the rules about buttons always hold, and a long pause puts everything right" (
  steps: List<Step>,
  format: BuiltIn,
) {
  var decoder = Decoder.new(), events = List<Event>(), now = 0s
  for step in steps {
    match step {
      :byte(byte, gap) => {
        now += gap * 1ms
        decoder.push(byte, now, event => events.push(event))
      }
      :packets(other, seed) => {
        events.append(feed(edit decoder, after(now, sent(by_hand(seed, other, 12), other))))
        now += 12 * (5 + other.size()) * 1ms
      }
      :tick(gap) => {
        now += gap * 1ms
        decoder.tick(now, event => events.push(event))
      }
      :finish => decoder.finish(event => events.push(event))
    }
  }

  decoder.tick(now + 1s, event => events.push(event))
  packets = by_hand(1, format, 20)
  var later = feed(edit decoder, after(now + 1s, sent(packets, format)))
  expect decoder.format() == format
  decoder.finish(event => later.push(event))
  expect moves_in(later) == moves_of(packets)
  check_buttons(events + later)
}
