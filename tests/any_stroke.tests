// Any stroke of a device that pauses between its packets and not inside them, on any decoder.
import formats { Button, Format, Packet }
import random
import realigner { Decoder, Event }
import simulator { Pace, TimedByte }
import ./helpers {
  after, by_hand, feed, formats_in, is_within, moves_in, moves_of, moving, paused_at, presses_in,
  presses_of, sent, timed, untimed, without,
}

type History = fresh | expecting(Format) | rested(Format) | finished(Format)

fn History.known_format(self) -> Format? {
  match self {
    :fresh => none
    :expecting(format) | :rested(format) | :finished(format) => format
  }
}

// A decoder that has had this history, all within the first second.
fn History.decoder(self) -> Decoder {
  var decoder = Decoder.new(if self is :expecting(format) { format } else { none })
  if self is :rested(format) | :finished(format) {
    _ = feed(edit decoder, sent(List.filled(10, moving(1, 0)), format))
    if self is :rested(_) {
      decoder.tick(1s, _ => {})
    } else {
      decoder.finish(_ => {})
    }
  }

  decoder
}

// A decoder, and the stroke that's about to be sent to it.
data Scene { decoder: Decoder, known: Format?, format: Format, packets: List<Packet>, pace: Pace }

// These include the nearest that gaps can come to being taken for another kind.
const paces = [
  timed,
  Pace { within_packet: 2ms, between_packets: 3ms },
  Pace { within_packet: 0ms, between_packets: 19ms },
]

// The stroke has at least two packets, since a lone one can be misread.
fn any_scene(edit rng: random.Rng) -> Scene {
  (format, other) = (Format.all[rng.below(4)], Format.all[rng.below(4)])
  history = [History.fresh, :expecting(other), :rested(other), :finished(other)][rng.below(4)]
  size = if rng.chance(0.5) { rng.between(2, 5) } else { rng.between(6, 20) }
  Scene {
    decoder: history.decoder(),
    known: history.known_format(),
    format,
    packets: any_stroke(edit rng, format, size),
    pace: paces[rng.below(paces.size)],
  }
}

// A hand in full swing, or a few awkward packets over and over.
fn any_stroke(edit rng: random.Rng, format: Format, size: Size) -> List<Packet> {
  if rng.chance(0.2) {
    return copy by_hand(rng.below(1 << 30), format, 20 + size)[20..]
  }

  mimicked = Format.all[rng.below(4)]
  var cycle = List<Packet>()
  for _ in 0..[1, 1, 2, 3, size][rng.below(5)] {
    cycle.push(awkward_packet(edit rng, format, mimicked))
  }

  List.filled_by(size, i => cycle[i % cycle.size])
}

// Most of its bytes pass for headers of the mimicked format, which keeps a wrong reading alive.
fn awkward_packet(edit rng: random.Rng, format: Format, mimicked: Format) -> Packet {
  var bytes: List<u8> = [format.header_bits | u8(rng.chance(0.2))]
  for _ in 1..format.size {
    byte = u8(rng.below(256))
    bytes.push(if rng.chance(0.7) { mimicked.header_bits | (byte & 0x37) } else { byte })
  }

  format.decode(bytes)
}

fn Scene.stream(self) -> List<TimedByte> { after(1s, sent(@packets, @format, @pace)) }

fn Scene.decode(self, stream: [TimedByte]) -> List<Event> {
  var decoder = copy @decoder
  var events = feed(edit decoder, stream)
  decoder.finish(event => events.push(event))
  events
}

fn Scene.check_clicks_and_format(self, events: [Event]) {
  (reported, made) = (presses_in(events), presses_of(@packets))
  expect Button.all.all(
    button => reported.count(it => it == button) <= made.count(it => it == button)
  )
  expect formats_in(events).all(format => format == @format)
}

test "a stroke that's missing the start of its first packet reports nothing false" (seed: Int) {
  var rng = random.new(seed)
  for _ in 0..200 {
    scene = any_scene(edit rng)
    stream = scene.stream()
    for missing in 1..scene.format.size {
      events = scene.decode(stream[missing..])
      scene.check_clicks_and_format(events)

      // A stroke this short can be, byte for byte, a clean one in the format that the decoder
      // knows.
      if scene.packets.size <= 3 and scene.known is some(known) and known != scene.format {
        continue
      }

      expect is_within(moves_in(events), moves_of(scene.packets))
    }
  }
}

test "a stroke that loses any later byte reports nothing false" (seed: Int) {
  var rng = random.new(seed)
  for _ in 0..20 {
    scene = any_scene(edit rng)
    stream = scene.stream()
    for lost in 1..stream.size {
      events = scene.decode(without(stream, lost))
      scene.check_clicks_and_format(events)
      expect is_within(moves_in(events), moves_of(scene.packets))
    }
  }
}

test "a stroke that's missing the start of its first packet loses at most eight" (seed: Int) {
  var rng = random.new(seed)
  for _ in 0..200 {
    scene = any_scene(edit rng)
    stream = scene.stream()
    for missing in 1..scene.format.size {
      expect moves_in(scene.decode(stream[missing..])).size >= moves_of(scene.packets).size - 8
    }
  }
}

// Seven may be held in doubt, one is damaged, two pass before the third pause, and the stroke may
// end three packets into the new reading's trial.
test "a stroke that loses any later byte loses at most 13 packets" (seed: Int) {
  var rng = random.new(seed)
  for _ in 0..20 {
    scene = any_scene(edit rng)
    stream = scene.stream()
    for lost in 1..stream.size {
      events = scene.decode(without(stream, lost))
      expect moves_in(events).size >= moves_of(scene.packets).size - 13
    }
  }
}

// A host's hiccup mustn't be taken for a lost byte.
test "a whole stroke is reported exactly, even with two pauses inside its packets" (seed: Int) {
  var rng = random.new(seed)
  for _ in 0..200 {
    var scene = any_scene(edit rng)
    scene.pace = [timed, untimed][rng.below(2)]
    var stream = scene.stream()
    for _ in 0..2 {
      stream = paused_at(stream, rng.between(1, min(stream.size - 1, 12)), 5ms)
    }

    // Without pauses between its packets, a short stroke in a new format can be a damaged one.
    if scene.pace == untimed and stream.size < 18 and scene.known != scene.format { continue }
    expect moves_in(scene.decode(stream)) == moves_of(scene.packets)
  }
}

// Two pauses come close together, as often as a clean stream is sure to be allowed them.
test "a whole stroke is reported exactly, wherever the odd pause falls inside a packet" (
  seed: Int,
) {
  var rng = random.new(seed)
  for _ in 0..100 {
    var scene = any_scene(edit rng)
    scene.pace = (paces[..] + [untimed])[rng.below(paces.size + 1)]
    var stream = scene.stream(), first = rng.between(1, stream.size - 1)
    apart = rng.between(1, 12)
    for index in first..stream.size {
      if (index - first) % 24 == 0 or (index - first) % 24 == apart {
        stream = paused_at(stream, index, [3ms, 5ms, 19ms][rng.below(3)])
      }
    }

    events = scene.decode(stream)
    scene.check_clicks_and_format(events)
    if scene.pace == untimed and stream.size < 18 and scene.known != scene.format { continue }
    expect moves_in(events) == moves_of(scene.packets)
  }
}
