// Devices that change their format, mostly with no long pause to show it.
import formats { Buttons, Format, Motion, Packet, built_in }
import random
import realigner { Decoder }
import simulator { Device }
import ./support/drawn_lists { any_list }
import ./support/helpers {
  BuiltIn, all_paces, buttons_and_formats_in, by_hand, check_clicks, check_clicks_and_format,
  decode, feed, formats_in, is_within, moves_in, moves_of, moving, presses_in, presses_of, sent,
  slow_line, switching, timed, untimed, without,
}
import ./support/readings { goes_on_fitting }
import ./support/scenes { Listing, any_scene, any_stroke, has_button, one_of }

test "a change of format is announced, and costs none of a gentle movement" {
  (from, to) = (each(built_in), each(built_in))
  packets = List.filled_by(24, i => moving(i16(i % 5), -2))
  events = decode(switching([(from, packets[..12]), (to, packets[12..])], each(timed, untimed)))
  expect formats_in(events) == if from == to { [from] } else { [from, to] }
  expect moves_in(events) == moves_of(packets)
}

test "a change of format ends a drag" {
  drag = List.filled(8, moving(1, 1, [:left]))
  events = decode(switching([(:mouse, drag), (:touchpad, drag)]))
  expect buttons_and_formats_in(events)
    == [:format(:mouse), :press(:left), :release(:left), :format(:touchpad)]
}

test "a change of format is noticed whatever the hand is doing, even if a byte is lost" (
  seed: Int,
  from: BuiltIn,
  to: BuiltIn,
) {
  (before, after) = (by_hand(seed, from, 20), by_hand(seed ^ 1, to, 20))
  stream = switching([(from, before), (to, after)])
  for lost in 18 * from.size()..20 * from.size() + 2 * to.size() {
    events = decode(without(stream, lost))
    expect formats_in(events) == if from == to { [from] } else { [from, to] }
    expect moves_in(events).size >= moves_of(before + after).size - 16

    // The last packet before a change may be misread, as one is in limits.tests.
    may_be_misread = from != to and lost / from.size() == before.size - 1
    expect may_be_misread or is_within(presses_in(events), presses_of(before + after))
  }
}

test "with pauses, a hand's change to another listed format is noticed" (seed: Int) {
  var rng = random.new(seed)
  for _ in 0..10 {
    listed = any_list(edit rng)
    (from, to) = (one_of(edit rng, listed), one_of(edit rng, listed))
    stream = switching([(from, by_hand(seed, from, 20)), (to, by_hand(seed ^ 1, to, 20))])
    expect formats_in(decode(stream, from, listed)) == if from == to { [] } else { [to][..] }
  }
}

test "the end of a packet isn't taken for a shorter format that then changed" {
  packets = by_hand(9, :fine_touchpad, 30)
  expect is_within(moves_in(decode(sent(packets, :fine_touchpad)[3..])), moves_of(packets))
}

// Without its first header, the mouse's stream has all the fine touchpad's fixed bits.
test "pauses that suit another format displace the old one" {
  (before, after) = (List.filled(10, moving(1, 0)), List.filled(40, moving(-10, -1)))
  events = decode(without(switching([(:fine_touchpad, before), (:mouse, after)]), 10 * 6))
  expect is_within(moves_in(events), moves_of(before + after)) and moves_in(events).size >= 42
  expect formats_in(events) == [:fine_touchpad, :mouse]
}

test "a change of format across a rest ends a drag" {
  drag = List.filled(8, moving(1, 1, [:left]))
  events = decode(switching([(:mouse, drag), (:touchpad, drag)], rest: 1s))
  expect buttons_and_formats_in(events)
    == [:format(:mouse), :press(:left), :release(:left), :format(:touchpad)]
}

test "until a format is confirmed, the decoder gives the expected one, or none" {
  expected = each(none, Format.touchpad)
  var decoder = Decoder.new(expected)
  _ = feed(edit decoder, sent([moving(1, 0)]))
  expect decoder.format() == expected
}

test "at any pace, a change of format causes no click and no false format event" (seed: Int) {
  listing = each(Listing.all)
  var rng = random.new(seed)
  for _ in 0..300 {
    formats = listing.draw(edit rng)
    (from, to) = (one_of(edit rng, formats), one_of(edit rng, formats))
    before = any_stroke(edit rng, from, rng.between(1, 5), formats)
    after = any_stroke(edit rng, to, rng.between(1, 20), formats)
    stream = switching([(from, before), (to, after)], all_paces[rng.below(all_paces.size)])
    check_clicks_and_format(decode(stream, from, formats), before + after, to)
  }
}

// Without the header, each dx passes for one with left down, until the touchpad's second byte.
test "a byte that was lost long ago doesn't click when the format changes" {
  before = List.filled(10, moving(1, 0)) + List.filled(each(5, 20, 200), moving(9, 0))
  after = List.filled(10, Packet { ..moving(1, 0), pressure: 0x28 })
  stream =
    without(switching([(:mouse, before), (:touchpad, after)], each(untimed, slow_line)), 10 * 3)

  events = decode(stream, :mouse)
  expect presses_in(events).is_empty() and formats_in(events) == [:touchpad]

  alone = decode(stream, formats: [:mouse])
  expect presses_in(alone).is_empty() and formats_in(alone).is_empty()
}

test "a byte lost well before a change of format clicks nothing, unless a wrong reading goes on" (
  seed: Int,
) {
  listing = each(Listing.all)
  var rng = random.new(seed)
  for _ in 0..300 {
    formats = listing.draw(edit rng)
    (from, to) = (one_of(edit rng, formats), one_of(edit rng, formats))
    if from == to { continue }

    // A button that's held all through mustn't be pressed a second time either.
    held = Buttons.of(
      if rng.chance(0.5) and has_button(from, :left) and has_button(to, :left) {
        [:left]
      } else {
        []
      }
    )
    (before, after) = (
      any_stroke(edit rng, from, rng.between(4, 30), formats)
        .map(it => Packet { ..it, buttons: held }),
      any_stroke(edit rng, to, 10, formats).map(it => Packet { ..it, buttons: held }),
    )

    whole = switching([(from, before), (to, after)], all_paces[rng.below(all_paces.size)])
    change = before.size * from.size()
    last_three = change - 3 * from.size()
    stream = without(whole, rng.below(last_three))
    if goes_on_fitting(stream, last_three - 1, change - 1, formats) { continue }
    expect is_within(presses_in(decode(stream, from, formats)), presses_of(before + after))
  }
}

// The wheel mouse's last three bytes, 2f bb 00, pass for a packet of the mouse.
test "one packet of another format isn't misread" {
  gentle = List.filled(10, moving(1, 0))
  stream = switching([(:mouse, gentle), (:wheel_mouse, [moving(47, -69)]), (:mouse, gentle)])
  events = decode(stream, :mouse)
  others = moves_in(events).filter(motion => motion != Motion { dx: 1 })
  expect moves_in(events).size - others.size >= 17
  expect is_within(others, [Motion { dx: 47, dy: -69 }])
  expect (formats_in(events).last() else :mouse) == :mouse
}

test "with nothing lost, every move and click is real, however briefly the format changes" (
  seed: Int,
) {
  listing = each(Listing.all)
  var rng = random.new(seed)
  for _ in 0..200 {
    scene = any_scene(edit rng, listing.draw(edit rng))
    var device = Device { format: scene.format, pace: scene.pace, now: 1s }
    var packets = List<Packet>(), used = List<Format>()
    for _ in 0..rng.between(2, 8) {
      device.format = one_of(edit rng, scene.formats)
      used.push(device.format)
      size = [1, 1, 2, 3, 10][rng.below(5)]
      for packet in any_stroke(edit rng, device.format, size, scene.formats) {
        packets.push(packet)
        device.send(packet)
      }

      if rng.chance(0.1) { device.rest(1s) }
    }

    events = scene.decode(device.stream)
    expect is_within(moves_in(events), moves_of(packets))
    check_clicks(events, packets)
    expect is_within(formats_in(events), used)
  }
}
