// Decoders that are told which formats their device can send.
import formats { Description, Format, Motion, built_in }
import random
import realigner { Decoder, Event }
import simulator { Device, TimedByte }
import ./support/drawn_lists { any_list }
import ./support/helpers {
  by_hand, decode, feed, formats_in, input_in, moves_in, moves_of, moving, presses_in, sent,
  slow_line, sparse, switching, timed, untimed, without,
}
import ./support/mice { ps2, serial, serial_description }
import ./support/scenes { any_stroke, one_of }

test "a mouse that's listed alone isn't read as a fine touchpad, even without pauses" {
  (before, stroke) = (List.filled(10, moving(1, 0)), List.filled(40, moving(-10, -1)))
  stream = without(switching([(:mouse, before), (:mouse, stroke)], untimed, rest: 500ms), 30)
  first_ten = List.filled(10, Motion { dx: 1 })

  events = decode(stream, formats: [:mouse])
  moves = moves_in(events)
  expect moves[..10] == first_ten and 32 <= moves.size - 10 <= 39
  expect moves[10..].all(motion => motion == Motion { dx: -10, dy: -1 })
  expect presses_in(events).is_empty() and formats_in(events).is_empty()
}

test "a touchpad that's listed alone doesn't scroll by its pressure" {
  touch = Format.touchpad.decode([0x88, 0x42, 0x03, 0x00, 0x45])
  stream = without(sent(List.filled(5, touch), :touchpad, sparse), 2 * 5)
  move = Motion { dx: 66, dy: 3 }

  events = decode(stream, formats: [:touchpad])
  expect moves_in(events) == [move, move, move, move]
  expect presses_in(events).is_empty() and formats_in(events).is_empty()
  expect moves_in(decode(stream, :touchpad))
    == [move, move, Motion { dx: 3, scroll: 69 }, move, move]
}

test "a format that isn't listed ends a drag, and the listed one works when it returns" {
  (before, unlisted) = (List.filled(10, moving(1, 0, [:left])), List.filled(10, moving(2, 1)))
  later = List.filled(10, moving(3, 0))
  stream = switching([(:mouse, before), (:wheel_mouse, unlisted), (:mouse, later)], rest: 500ms)
  before_rest = 10 * 3 + 10 * 4

  var decoder = Decoder.new(formats: [:mouse])
  drag = input_in(feed(edit decoder, stream[..before_rest]))
  step = Event.move(Motion { dx: 1 })
  expect drag == [step, :press(:left)] + List.filled(9, step) + [:release(:left)]
  expect input_in(decode(stream, formats: [:mouse]))
    == drag + List.filled(10, Event.move(Motion { dx: 3 }))
}

test "a hand in a format that isn't listed clicks nothing, and causes no format event" (seed: Int) {
  (listed, other) = (each(built_in), each(built_in))
  if listed == other { return }
  var decoder = Decoder.new(formats: [listed])
  var events = feed(edit decoder, sent(by_hand(seed, other, 200), other))
  expect presses_in(events).is_empty()

  // A long pause can vouch for the last bytes of any noise, as limits.tests shows.
  decoder.finish(event => events.push(event))
  expect formats_in(events).is_empty()
}

// Strokes in these formats at any pace, with or without rests between them.
fn any_strokes(edit rng: random.Rng, formats: [Format]) -> List<TimedByte> {
  var device = Device { format: formats[0] }
  for _ in 0..10 {
    device.format = one_of(edit rng, formats)
    device.pace = [timed, untimed, slow_line, sparse][rng.below(4)]
    if rng.chance(0.5) { device.rest(1s) }
    for packet in any_stroke(edit rng, device.format, rng.between(1, 20), formats) {
      device.send(packet)
    }
  }

  device.stream
}

test "the order of the list changes no event" (seed: Int) {
  var rng = random.new(seed)
  for round in 0..10 {
    // In their own order, the built-in formats are scored by other code.
    listed: List<Format> = if round == 0 { built_in } else { any_list(edit rng) }
    var shuffled = copy listed
    rng.shuffle(edit shuffled)
    expected = if rng.chance(0.5) { one_of(edit rng, listed) } else { none }
    stream = any_strokes(edit rng, listed).filter(_ => not rng.chance(0.02))
    expect decode(stream, expected, shuffled) == decode(stream, expected, listed)
  }
}

test "whatever came in other formats, only listed ones are announced, and they work again" (
  seed: Int,
) {
  var rng = random.new(seed)
  for _ in 0..10 {
    listed = any_list(edit rng)
    format = one_of(edit rng, listed)
    var device = Device {
      format,
      stream: any_strokes(edit rng, listed + any_list(edit rng)),
      now: 1h,
    }

    packets = by_hand(seed, format, 30)
    for packet in packets { device.send(packet) }
    events = decode(device.stream, formats: listed)
    expect formats_in(events).all(announced => listed.has(announced))
    expect moves_in(events).last_items(moves_of(packets).size) == moves_of(packets)
  }
}

test "with pauses, a listed format works again when it returns, even with no rest" (seed: Int) {
  var rng = random.new(seed)
  for _ in 0..10 {
    listed = any_list(edit rng)
    (format, other) = (one_of(edit rng, listed), one_of(edit rng, any_list(edit rng)))
    (before, between) = (by_hand(seed, format, 10), by_hand(seed ^ 1, other, rng.between(1, 20)))
    packets = by_hand(seed ^ 2, format, 30)
    stream = switching([(format, before), (other, between), (format, packets)])
    later = moves_of(packets[8..])
    expect moves_in(decode(stream, formats: listed)).last_items(later.size) == later
  }
}

test "a list of one expects that one, and a longer list expects none unless it's told" {
  expect Decoder.new(formats: [:touchpad]).format() == :touchpad
  expect Decoder.new(formats: [:touchpad, :mouse]).format() is none
  expect Decoder.new(:mouse, formats: [:touchpad, :mouse]).format() == :mouse
}

fn refusal(formats: [Format], expected: Format? = none) -> Text {
  _ = Decoder.new(expected, formats: formats) catch problem { return "{problem}" }
  "accepted"
}

test "a bad list is refused, with what's wrong" {
  expect refusal([]) == "no format is listed"
  expect refusal(built_in[..] + [:mouse]) == "5 formats are listed, and the limit is 4"
  expect refusal([:mouse, :touchpad, :mouse]) == "two of the listed formats are named mouse"
  expect refusal([:mouse], expected: :touchpad) == "touchpad is expected, but isn't listed"
  expect refusal([ps2(), :mouse]) == "ps2 and mouse can both begin with 08"
  expect refusal([ps2()], expected: serial()) == "serial is expected, but isn't listed"

  namesake = Format.describe(Description { ..serial_description, name: "ps2" })
  expect refusal([ps2(), namesake]) == "two of the listed formats are named ps2"
  expect refusal([ps2()], expected: namesake) == "ps2 is expected, but isn't listed"
}

test "with no list, a described format can't be expected" {
  expect Decoder.new(ps2()) fails :not_listed(_)
}

test "built-in and described formats can be mixed" {
  expect refusal([ps2(), :wheel_mouse, :touchpad, :fine_touchpad]) == "accepted"

  // A format is the same one each time that it's described.
  expect refusal([ps2(), serial()], Format.describe(serial_description)) == "accepted"
}
