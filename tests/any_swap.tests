// The swap, changed at any moment of any stream, beside a decoder in which it's never turned on.
import formats { Button, Buttons, Format }
import random
import realigner { Decoder, Event }
import simulator { Device, TimedByte }
import ./support/helpers { check_buttons, slow_line, sparse, timed, untimed }
import ./support/scenes { Listing, any_stroke, one_of, with_any_buttons }

type Call = push(TimedByte) | tick(Duration) | finish

// Strokes with many chords, at any pace, with rests, changes of format, lost bytes and finishes.
fn any_calls(edit rng: random.Rng, formats: [Format]) -> List<Call> {
  var device = Device { format: one_of(edit rng, formats) }, calls = List<Call>()
  var held = Buttons {}
  for _ in 0..10 {
    if rng.chance(0.2) {
      (device.format, held) = (one_of(edit rng, formats), Buttons {})
    }

    device.pace = [timed, timed, untimed, slow_line, sparse][rng.below(5)]
    stroke = any_stroke(edit rng, device.format, rng.between(1, 30), formats)
    for packet in with_any_buttons(edit rng, device.format, stroke, edit held) {
      device.send(packet)
    }

    for sample in replace(edit device.stream, []) {
      if not rng.chance(0.005) { calls.push(:push(sample)) }
    }

    if rng.chance(0.5) { device.rest(1s) }
    if rng.chance(0.5) { calls.push(:tick(device.now)) }
    if rng.chance(0.1) { calls.push(:finish) }
  }

  calls + [:finish]
}

fn events_of(edit decoder: Decoder, call: Call) -> List<Event> {
  var events = List<Event>()
  match call {
    :push(sample) => decoder.push(sample.byte, sample.at, event => events.push(event))
    :tick(now) => decoder.tick(now, event => events.push(event))
    :finish => decoder.finish(event => events.push(event))
  }

  events
}

// A plain version of the swap, which renames the events of a decoder that has none.
data Renamer {
  // For each name that's down, the device's button that pressed it.
  pressed_by: Map<Button, Button> = Map(),
  drags_cut_short: Size = 0,
}

fn Renamer.rename(edit self, events: [Event], is_swapped: Bool) -> List<Event> {
  var renamed = List<Event>()
  for event in events {
    match event {
      :press(button) => {
        name = if is_swapped { opposite(button) } else { button }
        if @pressed_by.has(name) {
          renamed.push(:release(name))
          @drags_cut_short += 1
        }

        @pressed_by[name] = button
        renamed.push(:press(name))
      }
      :release(button) => {
        name = Button.all.first_where(it => @pressed_by.get(it) == button) else continue
        _ = @pressed_by.swap_remove(name)
        renamed.push(:release(name))
      }
      else => renamed.push(event)
    }
  }

  renamed
}

table opposite(button: Button) -> Button {
  :left  => :right
  :right => :left
  else   => button
}

// Sorts each run of presses and releases, since the plain version doesn't know where packets end.
// Each button's own events stay in order.
fn by_button(events: [Event]) -> List<Event> {
  var keyed = List<((Int, Int), Event)>(), run = 0
  for event in events {
    if event is :press(button) | :release(button) {
      keyed.push(((run, 1 + Int(button)), event))
    } else {
      run += 1
      keyed.push(((run, 0), event))
    }
  }

  keyed.sorted_by(item => item.0).map(item => item.1)
}

test "the swap only renames clicks, each in the same call, and no button sticks" (seed: Int) {
  listing = each(Listing.all)
  var rng = random.new(seed), renamer = Renamer {}
  for _ in 0..30 {
    formats = listing.draw(edit rng)
    var plain = Decoder.new(formats: formats), decoder = Decoder.new(formats: formats)
    var is_swapped = false, all_events = List<Event>()
    rate = [0.005, 0.05, 0.5][rng.below(3)]
    for call in any_calls(edit rng, formats) {
      if rng.chance(rate) {
        is_swapped = rng.chance(0.5)
        decoder.set_buttons_swapped(is_swapped)
      }

      events = events_of(edit decoder, call)
      expect by_button(events) == by_button(renamer.rename(events_of(edit plain, call), is_swapped))
      expect decoder.buttons_swapped() == is_swapped and decoder.deadline() == plain.deadline()
      all_events.extend(events)
    }

    check_buttons(all_events)
  }

  // The test would miss the hardest case if no press ever needed the name of a button that's held.
  expect renamer.drags_cut_short > 0
}
