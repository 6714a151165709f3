// Any stroke at any steady pace, even one that says nothing about where the packets begin. The
// pointer may then stop or stray, but nothing may be clicked.
import random
import simulator { Device }
import ./helpers { all_paces, check_clicks_and_format, decode, without }
import ./scenes { Listing, any_scene, any_stroke, one_of }

test "one lost byte causes no click and no false format event" (seed: Int) {
  listing = each(Listing.all)
  var rng = random.new(seed)
  for _ in 0..200 {
    var scene = any_scene(edit rng, listing.draw(edit rng))
    scene.pace = all_paces[rng.below(all_paces.size)]

    // What's left of the stroke could be a clean one in the format that the decoder knows.
    if scene.known is some(known) and known != scene.format { continue }
    stream = scene.stream()
    for lost in 0..stream.size {
      check_clicks_and_format(scene.decode(without(stream, lost)), scene.packets, scene.format)
    }
  }
}

test "nor does a change of format" (seed: Int) {
  listing = each(Listing.all)
  var rng = random.new(seed)
  for _ in 0..300 {
    formats = listing.draw(edit rng)
    (from, to) = (one_of(edit rng, formats), one_of(edit rng, formats))
    before = any_stroke(edit rng, from, rng.between(1, 5), formats)
    after = any_stroke(edit rng, to, rng.between(1, 20), formats)
    var device = Device { format: from, pace: all_paces[rng.below(all_paces.size)] }
    for packet in before { device.send(packet) }
    device.format = to
    for packet in after { device.send(packet) }
    check_clicks_and_format(decode(device.stream, from, formats), before + after, to)
  }
}
