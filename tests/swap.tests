// Left and right, swapped for a left hand.
import formats { Button, Buttons, Description, Format, Motion, built_in }
import random
import realigner { Decoder, Event }
import simulator { Device, TimedByte }
import ./support/helpers {
  after, buttons_and_formats_in, check_buttons, clicks, feed, moves_in, sent_bytes, slow_line,
  sparse, timed, untimed, without,
}
import ./support/mice { ps2, ps2_description, serial }
import ./support/scenes { Listing, any_stroke, one_of, with_any_buttons }

// A decoder, and all that it has reported.
data Desk { decoder: Decoder, now: Duration = 0s, events: List<Event> = [] }

fn Desk.new(is_swapped: Bool, expected: Format = :mouse, formats: [Format] = built_in) -> Desk {
  var decoder = Decoder.new(expected, formats: formats)
  if is_swapped { decoder.set_buttons_swapped(true) }
  Desk { decoder }
}

// A packet that moves by 1,0 for each header, several times over.
fn Desk.stream(edit self, headers: [u8], times: Size = 5, dx: u8 = 1) -> List<TimedByte> {
  stream = after(@now, sent_bytes(headers.map(header => [header, dx, 0]), times))
  @now = stream[stream.size - 1].at
  stream
}

fn Desk.take_in(edit self, stream: [TimedByte]) { @events.append(feed(edit @decoder, stream)) }

fn Desk.send(edit self, headers: [u8], times: Size = 5, dx: u8 = 1) {
  stream = @stream(headers, times, dx)
  @take_in(stream)
}

fn Desk.rest(edit self) { @now += 500ms }

fn Desk.tick(edit self) {
  deadline = @decoder.deadline() else panic("a byte has just come")
  @decoder.tick(deadline, event => @events.push(event))
}

fn Desk.finish(edit self) { @decoder.finish(event => @events.push(event)) }

fn Desk.check_end(edit self, moves: Size, input: [Event]) {
  @finish()
  check_buttons(@events)
  expect moves_in(@events) == List.filled(moves, Motion { dx: 1 })
  expect buttons_and_formats_in(@events) == input
}

test "with the swap on, left is clicked as right, and right as left" {
  var desk = Desk.new(is_swapped: true)
  desk.send([0x08, 0x09, 0x08, 0x0a, 0x08])
  desk.check_end(moves: 25, clicks([:right, :left]))
}

test "the middle, back and forward buttons aren't swapped" {
  var desk = Desk.new(is_swapped: true)
  desk.send([0x08, 0x0c, 0x08, 0x18, 0x08, 0x28, 0x08])
  desk.check_end(moves: 35, clicks([:middle, :back, :forward]))
}

test "with the swap on, left is still reported before right" {
  var desk = Desk.new(is_swapped: true)
  desk.send([0x08, 0x0b, 0x08])
  desk.check_end(moves: 15, [:press(:left), :press(:right), :release(:left), :release(:right)])
}

fn Desk.stroke(edit self) {
  @send([0x08, 0x09, 0x08])
  @tick()
  @rest()
}

test "the swap is off at first, and is turned on and off between strokes" {
  var desk = Desk.new(is_swapped: false)
  expect not desk.decoder.buttons_swapped()
  desk.stroke()

  for _ in 0..2 { desk.decoder.set_buttons_swapped(true) }
  expect desk.decoder.buttons_swapped()
  desk.stroke()

  desk.decoder.set_buttons_swapped(false)
  expect not desk.decoder.buttons_swapped()
  desk.stroke()
  desk.check_end(moves: 45, clicks([:left, :right, :left]))
}

test "a press that was being held back is swapped too" {
  var desk = Desk.new(is_swapped: false)
  desk.send([0x08])
  desk.send([0x09], times: 1, dx: 0)
  expect buttons_and_formats_in(desk.events).is_empty()

  desk.decoder.set_buttons_swapped(true)
  desk.tick()
  expect buttons_and_formats_in(desk.events) == [:press(:right)]

  desk.rest()
  desk.send([0x08], times: 1, dx: 0)
  expect buttons_and_formats_in(desk.events) == [:press(:right)]
  desk.check_end(moves: 5, clicks([:right]))
}

test "the swap lasts through a change of format and the end of a stream" {
  var desk = Desk.new(is_swapped: true, ps2(), [ps2(), serial()])
  desk.send([0x08, 0x09, 0x08])
  desk.rest()
  desk.send([0x40, 0x60, 0x40])
  desk.finish()
  desk.send([0x40, 0x60, 0x40])
  desk.check_end(moves: 45, clicks([:right]) + [:format(serial())] + clicks([:right, :right]))
}

test "a format's only button is swapped" {
  format = Format.describe(Description { ..ps2_description, right: none, middle: none })
  var desk = Desk.new(is_swapped: true, format, [format])
  desk.send([0x08, 0x09, 0x08])
  desk.check_end(moves: 15, clicks([:right]))
}

test "the swap lasts through a lost byte" {
  var desk = Desk.new(is_swapped: true)
  stream = desk.stream([0x08], times: 20) + desk.stream([0x09, 0x08])
  desk.take_in(without(stream, 5 * 3 + 1))
  desk.check_end(moves: 27, clicks([:right]))
}

// The device's left button is down, and has been reported, when the swap is changed.
fn changed_in_drag(was_swapped: Bool) -> Desk {
  var desk = Desk.new(was_swapped)
  desk.send([0x08, 0x09])
  desk.decoder.set_buttons_swapped(not was_swapped)
  desk
}

const left_and_right: [(Bool, Button, Button); 2] = [(false, :left, :right), (true, :right, :left)]

test "a drag outlasts a change of the swap, and ends as the button that it began as" {
  (was_swapped, before, after) = each(left_and_right)
  var desk = changed_in_drag(was_swapped)
  desk.send([0x09, 0x0d, 0x09])
  expect buttons_and_formats_in(desk.events) == [Event.press(before)] + clicks([:middle])

  desk.send([0x08, 0x09, 0x08])
  desk.check_end(
    moves: 40,
    [Event.press(before)] + clicks([:middle]) + [:release(before)] + clicks([after]),
  )
}

test "a loss ends a drag from before the swap, and its button has to be seen up under any name" {
  (was_swapped, before, after) = each(left_and_right)
  var desk = changed_in_drag(was_swapped)
  stream = desk.stream([0x09], times: 20)
  desk.take_in(without(stream, 5 * 3 + 1))
  expect buttons_and_formats_in(desk.events) == clicks([before])

  desk.send([0x08, 0x09, 0x08])
  desk.check_end(moves: 42, clicks([before, after]))
}

test "a press ends a drag from before the swap by taking its name, and that button presses no more" {
  (was_swapped, before, after) = each(left_and_right)
  var desk = changed_in_drag(was_swapped)
  desk.send([0x0b])
  expect buttons_and_formats_in(desk.events) == clicks([before]) + [:press(before)]

  // Either button may come up first.
  desk.send([each(u8(0x09), 0x0a), 0x08, 0x09, 0x08])
  desk.check_end(moves: 35, clicks([before, before, after]))
}

test "a swap that's changed and changed back during a drag has no effect" {
  var desk = changed_in_drag(was_swapped: false)
  desk.send([0x09])
  desk.decoder.set_buttons_swapped(false)
  desk.send([0x0b, 0x08])
  desk.check_end(moves: 25, [:press(:left), :press(:right), :release(:left), :release(:right)])
}

// The rest of this file changes the swap at any moment of any stream, beside a decoder in which
// it's never turned on.

type Call = push(TimedByte) | tick(Duration) | finish

// Strokes with many chords, at any pace, with rests, changes of format, lost bytes and finishes.
fn any_calls(edit rng: random.Rng, formats: [Format]) -> List<Call> {
  var device = Device { format: one_of(edit rng, formats) }, calls = List<Call>()
  var held = Buttons {}
  for _ in 0..10 {
    if rng.chance(0.2) {
      (device.format, held) = (one_of(edit rng, formats), Buttons {})
    }

    device.pace = [timed, timed, untimed, slow_line, sparse][rng.below(5)]
    stroke = any_stroke(edit rng, device.format, rng.between(1, 30), formats)
    for packet in with_any_buttons(edit rng, device.format, stroke, edit held) {
      device.send(packet)
    }

    for sample in replace(edit device.stream, []) {
      if not rng.chance(0.005) { calls.push(:push(sample)) }
    }

    if rng.chance(0.5) { device.rest(1s) }
    if rng.chance(0.5) { calls.push(:tick(device.now)) }
    if rng.chance(0.1) { calls.push(:finish) }
  }

  calls + [:finish]
}

fn events_of(edit decoder: Decoder, call: Call) -> List<Event> {
  var events = List<Event>()
  match call {
    :push(sample) => decoder.push(sample.byte, sample.at, event => events.push(event))
    :tick(now) => decoder.tick(now, event => events.push(event))
    :finish => decoder.finish(event => events.push(event))
  }

  events
}

// A plain version of the swap, which renames the events of a decoder that has none.
data Renamer {
  // For each name that's down, the device's button that pressed it.
  pressed_by: Map<Button, Button> = Map(),
  drags_cut_short: Size = 0,
}

fn Renamer.rename(edit self, events: [Event], is_swapped: Bool) -> List<Event> {
  var renamed = List<Event>()
  for event in events {
    match event {
      :press(button) => {
        name = if is_swapped { opposite(button) } else { button }
        if @pressed_by.has(name) {
          renamed.push(:release(name))
          @drags_cut_short += 1
        }

        @pressed_by[name] = button
        renamed.push(:press(name))
      }
      :release(button) => {
        name = Button.all.first_where(it => @pressed_by.get(it) == button) else continue
        _ = @pressed_by.swap_remove(name)
        renamed.push(:release(name))
      }
      else => renamed.push(event)
    }
  }

  renamed
}

table opposite(button: Button) -> Button {
  :left  => :right
  :right => :left
  else   => button
}

// Sorts each run of presses and releases, since the plain version doesn't know where packets end.
// Each button's own events stay in order.
fn by_button(events: [Event]) -> List<Event> {
  var keyed = List<((Int, Int), Event)>(), run = 0
  for event in events {
    if event is :press(button) | :release(button) {
      keyed.push(((run, 1 + Int(button)), event))
    } else {
      run += 1
      keyed.push(((run, 0), event))
    }
  }

  keyed.sorted_by(item => item.0).map(item => item.1)
}

test "the swap only renames clicks, each in the same call, and no button sticks" (seed: Int) {
  listing = each(Listing.all)
  var rng = random.new(seed), renamer = Renamer {}
  for _ in 0..30 {
    formats = listing.draw(edit rng)
    var plain = Decoder.new(formats: formats), decoder = Decoder.new(formats: formats)
    var is_swapped = false, all_events = List<Event>()
    rate = [0.005, 0.05, 0.5][rng.below(3)]
    for call in any_calls(edit rng, formats) {
      if rng.chance(rate) {
        is_swapped = rng.chance(0.5)
        decoder.set_buttons_swapped(is_swapped)
      }

      events = events_of(edit decoder, call)
      expect by_button(events) == by_button(renamer.rename(events_of(edit plain, call), is_swapped))
      expect decoder.buttons_swapped() == is_swapped and decoder.deadline() == plain.deadline()
      all_events.extend(events)
    }

    check_buttons(all_events)
  }

  // The test would miss the hardest case if no press ever needed the name of a button that's held.
  expect renamer.drags_cut_short > 0
}
