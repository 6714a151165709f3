// Any stroke of a device that pauses between its packets and not inside them, on any decoder.
import formats { Format, Packet }
import random
import simulator { Device }
import ./support/helpers {
  check_clicks, check_clicks_and_format, formats_in, is_within, marking_paces, moves_in, moves_of,
  paused_at, timed, untimed, without,
}
import ./support/scenes { Listing, any_scene, any_stroke, one_of }

test "a stroke that's missing the start of its first packet reports nothing false" (seed: Int) {
  listing = each(Listing.all)
  var rng = random.new(seed)
  for _ in 0..200 {
    scene = any_scene(edit rng, listing.draw(edit rng))
    stream = scene.stream()
    for missing in 1..scene.format.size() {
      events = scene.decode(stream[missing..])
      check_clicks_and_format(events, scene.packets, scene.format)

      // A stroke this short can be, byte for byte, a clean one in the format that the decoder
      // knows.
      if scene.packets.size <= 3 and scene.known is some(known) and known != scene.format {
        continue
      }

      expect is_within(moves_in(events), moves_of(scene.packets))
    }
  }
}

test "a stroke that loses any later byte reports nothing false" (seed: Int) {
  listing = each(Listing.all)
  var rng = random.new(seed)
  for _ in 0..20 {
    scene = any_scene(edit rng, listing.draw(edit rng))
    stream = scene.stream()
    for lost in 1..stream.size {
      events = scene.decode(without(stream, lost))
      check_clicks_and_format(events, scene.packets, scene.format)
      expect is_within(moves_in(events), moves_of(scene.packets))
    }
  }
}

test "a stroke that's missing the start of its first packet loses at most eight" (seed: Int) {
  listing = each(Listing.all)
  var rng = random.new(seed)
  for _ in 0..200 {
    scene = any_scene(edit rng, listing.draw(edit rng))
    stream = scene.stream()
    for missing in 1..scene.format.size() {
      expect moves_in(scene.decode(stream[missing..])).size >= moves_of(scene.packets).size - 8
    }
  }
}

// Seven may be held in doubt, one is damaged, two pass before the third pause, and the stroke may
// end three packets into the new reading's trial.
test "a stroke that loses any later byte loses at most 13 packets" (seed: Int) {
  listing = each(Listing.all)
  var rng = random.new(seed)
  for _ in 0..20 {
    scene = any_scene(edit rng, listing.draw(edit rng))
    stream = scene.stream()
    for lost in 1..stream.size {
      events = scene.decode(without(stream, lost))
      expect moves_in(events).size >= moves_of(scene.packets).size - 13
    }
  }
}

// A host's hiccup mustn't be taken for a lost byte.
test "a whole stroke is reported exactly, even with two pauses inside its packets" (seed: Int) {
  listing = each(Listing.all)
  var rng = random.new(seed)
  for _ in 0..200 {
    var scene = any_scene(edit rng, listing.draw(edit rng))
    scene.pace = [timed, untimed][rng.below(2)]
    var stream = scene.stream()
    for _ in 0..2 {
      stream = paused_at(stream, rng.between(1, min(stream.size - 1, 12)), 5ms)
    }

    // Without pauses between its packets, a short stroke in a new format can be a damaged one.
    if scene.pace == untimed and stream.size < 18 and scene.known != scene.format { continue }
    expect moves_in(scene.decode(stream)) == moves_of(scene.packets)
  }
}

// Two pauses come close together, as often as a clean stream is sure to be allowed them.
test "a whole stroke is reported exactly, wherever the odd pause falls inside a packet" (
  seed: Int,
) {
  listing = each(Listing.all)
  var rng = random.new(seed)
  for _ in 0..100 {
    var scene = any_scene(edit rng, listing.draw(edit rng))
    scene.pace = (marking_paces[..] + [untimed])[rng.below(marking_paces.size + 1)]
    var stream = scene.stream(), first = rng.between(1, stream.size - 1)
    apart = rng.between(1, 12)
    for index in first..stream.size {
      if (index - first) % 24 == 0 or (index - first) % 24 == apart {
        stream = paused_at(stream, index, [3ms, 5ms, 19ms][rng.below(3)])
      }
    }

    events = scene.decode(stream)
    check_clicks_and_format(events, scene.packets, scene.format)
    if scene.pace == untimed and stream.size < 18 and scene.known != scene.format { continue }
    expect moves_in(events) == moves_of(scene.packets)
  }
}

test "with nothing lost, every move and click is real, however briefly the format changes" (
  seed: Int,
) {
  listing = each(Listing.all)
  var rng = random.new(seed)
  for _ in 0..200 {
    scene = any_scene(edit rng, listing.draw(edit rng))
    var device = Device { format: scene.format, pace: scene.pace, now: 1s }
    var packets = List<Packet>(), used = List<Format>()
    for _ in 0..rng.between(2, 8) {
      device.format = one_of(edit rng, scene.formats)
      used.push(device.format)
      size = [1, 1, 2, 3, 10][rng.below(5)]
      for packet in any_stroke(edit rng, device.format, size, scene.formats) {
        packets.push(packet)
        device.send(packet)
      }

      if rng.chance(0.1) { device.rest(1s) }
    }

    events = scene.decode(device.stream)
    expect is_within(moves_in(events), moves_of(packets))
    check_clicks(events, packets)
    expect is_within(formats_in(events), used)
  }
}
