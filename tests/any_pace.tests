// Any stroke at any steady pace, even one that says nothing about where the packets begin. The
// pointer may then stop or stray, but nothing may be clicked.
import formats { Buttons, Format, Packet }
import random
import ./support/helpers {
  all_paces, check_clicks_and_format, decode, is_within, presses_in, presses_of, switching, without,
}
import ./support/readings { goes_on_fitting }
import ./support/scenes { Listing, any_scene, any_stroke, has_button, one_of }

test "one lost byte causes no click and no false format event" (seed: Int) {
  listing = each(Listing.all)
  var rng = random.new(seed)
  for _ in 0..200 {
    var scene = any_scene(edit rng, listing.draw(edit rng))
    scene.pace = all_paces[rng.below(all_paces.size)]

    // What's left of the stroke could be a clean one in the format that the decoder knows.
    if scene.known is some(known) and known != scene.format { continue }
    stream = scene.stream()
    for lost in 0..stream.size {
      check_clicks_and_format(scene.decode(without(stream, lost)), scene.packets, scene.format)
    }
  }
}

test "nor does a change of format" (seed: Int) {
  listing = each(Listing.all)
  var rng = random.new(seed)
  for _ in 0..300 {
    formats = listing.draw(edit rng)
    (from, to) = (one_of(edit rng, formats), one_of(edit rng, formats))
    before = any_stroke(edit rng, from, rng.between(1, 5), formats)
    after = any_stroke(edit rng, to, rng.between(1, 20), formats)
    stream = switching([(from, before), (to, after)], all_paces[rng.below(all_paces.size)])
    check_clicks_and_format(decode(stream, from, formats), before + after, to)
  }
}

test "nor does a byte that's lost well before a change, unless the new bytes fit the misread packets" (
  seed: Int,
) {
  listing = each(Listing.all)
  var rng = random.new(seed)
  for _ in 0..300 {
    formats = listing.draw(edit rng)
    (from, to) = (one_of(edit rng, formats), one_of(edit rng, formats))
    if from == to { continue }

    // A button that's held all through mustn't be pressed a second time either.
    held = Buttons.of(
      if rng.chance(0.5) and has_button(from, :left) and has_button(to, :left) {
        [:left]
      } else {
        []
      }
    )
    (before, after) = (
      any_stroke(edit rng, from, rng.between(4, 30), formats)
        .map(it => Packet { ..it, buttons: held }),
      any_stroke(edit rng, to, 10, formats).map(it => Packet { ..it, buttons: held }),
    )

    whole = switching([(from, before), (to, after)], all_paces[rng.below(all_paces.size)])
    change = before.size * from.size()
    last_three = change - 3 * from.size()
    stream = without(whole, rng.below(last_three))
    if goes_on_fitting(stream, last_three - 1, change - 1, formats) { continue }
    expect is_within(presses_in(decode(stream, from, formats)), presses_of(before + after))
  }
}
