// Streams that lose a byte or two. Where the pauses don't mark the packets, the pointer may stop or
// stray, but nothing may be clicked. stroke_starts.tests has the strokes that lose their beginning.
import formats { Motion, built_in }
import random
import realigner { Decoder }
import ./support/drawn_lists { any_list }
import ./support/helpers {
  BuiltIn, all_paces, by_hand, check_clicks_and_format, decode, feed, formats_in, is_within,
  moves_in, moves_of, moving, paused_at, presses_in, presses_of, sent, slow_line, sparse, timed,
  untimed, without,
}
import ./support/readings { is_ambiguous }
import ./support/scenes { Listing, any_scene, one_of }

test "a lost byte ends a drag, and costs three packets" {
  var packets = List.filled_by(8, i => moving(i16(i), 1, [:left]))
  events = decode(without(sent(packets), 3 * 3 + 1), :mouse)
  expect events[1..] == [
    :move(Motion { dx: 0, dy: 1 }),
    :press(:left),
    :move(Motion { dx: 1, dy: 1 }),
    :alignment(:in_doubt),
    :release(:left),
    :alignment(:lost),
    :alignment(:sure),
    :move(Motion { dx: 5, dy: 1 }),
    :move(Motion { dx: 6, dy: 1 }),
    :move(Motion { dx: 7, dy: 1 }),
    :alignment(:lost),
  ]
}

test "whichever byte is lost, nothing false is reported and little is missed" (seed: Int) {
  format = each(built_in)
  packets = by_hand(seed, format, 40)
  stream = sent(packets, format)
  for index in 5 * format.size()..30 * format.size() {
    events = decode(without(stream, index))
    expect is_within(moves_in(events), moves_of(packets))
    expect is_within(presses_in(events), presses_of(packets))
    expect moves_in(events).size >= moves_of(packets).size - 8
    expect formats_in(events) == [format]
  }
}

test "a stroke that loses any later byte reports nothing false" (seed: Int) {
  listing = each(Listing.all)
  var rng = random.new(seed)
  for _ in 0..20 {
    scene = any_scene(edit rng, listing.draw(edit rng))
    stream = scene.stream()
    for lost in 1..stream.size {
      events = scene.decode(without(stream, lost))
      check_clicks_and_format(events, scene.packets, scene.format)
      expect is_within(moves_in(events), moves_of(scene.packets))
    }
  }
}

// Seven may be held in doubt, one is damaged, two pass before the third pause, and the stroke may
// end three packets into the new reading's trial.
test "a stroke that loses any later byte loses at most 13 packets" (seed: Int) {
  listing = each(Listing.all)
  var rng = random.new(seed)
  for _ in 0..20 {
    scene = any_scene(edit rng, listing.draw(edit rng))
    stream = scene.stream()
    for lost in 1..stream.size {
      events = scene.decode(without(stream, lost))
      expect moves_in(events).size >= moves_of(scene.packets).size - 13
    }
  }
}

test "at any pace, one lost byte of a hand's stroke causes no click" (seed: Int, format: BuiltIn) {
  packets = by_hand(seed, format, 25)
  stream = sent(packets, format, each(timed, untimed, slow_line, sparse))
  for index in 0..stream.size {
    expect is_within(presses_in(decode(without(stream, index))), presses_of(packets))
  }
}

test "at any pace, one lost byte of any stroke causes no click and no false format event" (
  seed: Int,
) {
  listing = each(Listing.all)
  var rng = random.new(seed)
  for _ in 0..200 {
    var scene = any_scene(edit rng, listing.draw(edit rng))
    scene.pace = all_paces[rng.below(all_paces.size)]

    // What's left of the stroke could be a clean one in the format that the decoder knows.
    if scene.known is some(known) and known != scene.format { continue }
    stream = scene.stream()
    for lost in 0..stream.size {
      check_clicks_and_format(scene.decode(without(stream, lost)), scene.packets, scene.format)
    }
  }
}

// Once these are misaligned, dx passes for a header with the right button down, in every packet.
const mimics = [moving(1, 0), moving(1, 0), moving(1, 0)] + List.filled(40, moving(10, 1))

test "pauses displace an alignment that no fixed bit contradicts" {
  events = decode(without(sent(mimics), each(30..33)))
  expect presses_in(events).is_empty()
  expect is_within(moves_in(events), moves_of(mimics)) and moves_in(events).size >= 35
}

test "pauses displace a wrong alignment even if each packet has a second pause inside it" {
  var stream = sent(mimics)
  for index in 35..stream.size by 3 { stream = paused_at(stream, index, 4ms) }
  events = decode(without(stream, 32))
  expect presses_in(events).is_empty()
  expect is_within(moves_in(events), moves_of(mimics)) and moves_in(events).size >= 35
}

test "without pauses, a wrong alignment that keeps fitting stays in doubt and clicks nothing" {
  var decoder = Decoder.new()
  events = feed(edit decoder, without(sent(mimics, :mouse, untimed), each(30..33)))
  expect presses_in(events).is_empty() and decoder.alignment() == :in_doubt
}

test "without pauses, a gentle movement and its clicks soon come again after a lost byte" {
  format = each(built_in)
  packets = List.filled_by(24, i => moving(i16(i % 5), -2, if i == 18 { [:left] } else { [] }))
  stream = sent(packets, format, each(untimed, slow_line))
  for lost in 0..10 * format.size() {
    events = decode(without(stream, lost))
    later = moves_of(packets[lost / format.size() + 3..])
    expect moves_in(events).last_items(later.size) == later
    expect presses_in(events) == [:left]
  }
}

test "without pauses, a steady movement comes again after a lost byte, unless its bytes are ambiguous" (
  seed: Int,
) {
  var rng = random.new(seed)
  for _ in 0..20 {
    listed = any_list(edit rng)
    format = one_of(edit rng, listed)
    packet = moving(i16(rng.between(-2, 1)), -1)
    stream = sent(List.filled(30, packet), format, [untimed, slow_line][rng.below(2)])
    if is_ambiguous(stream, format, listed, span: 12) { continue }
    events = decode(without(stream, rng.below(10 * format.size())), format, listed)
    expect moves_in(events).count(motion => motion == packet.motion) >= 30 - 8
  }
}

// The second loss can rule out the true reading, or make a wrong one right from then on.
test "two lost bytes don't turn steady movement into a click" {
  format = each(built_in)
  mimic = i16(i8.wrap(format.header_bits() | 2))
  stream =
    sent(List.filled(14, each(moving(1, mimic), moving(mimic, 1), moving(mimic, mimic))), format)
  for first in 4 * format.size()..5 * format.size() {
    for second in first..stream.size - 1 {
      expect presses_in(decode(without(without(stream, first), second))).is_empty()
    }
  }
}
