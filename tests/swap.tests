// Left and right, swapped for a left hand.
import formats { Button, Description, Format, Motion, built_in }
import realigner { Decoder, Event }
import simulator { TimedByte }
import ./support/helpers {
  after, buttons_and_formats_in, check_buttons, clicks, feed, moves_in, sent_bytes, without,
}
import ./support/mice { ps2, ps2_description, serial }

// A decoder, and all that it has reported.
data Desk { decoder: Decoder, now: Duration = 0s, events: List<Event> = [] }

fn Desk.new(is_swapped: Bool, expected: Format = :mouse, formats: [Format] = built_in) -> Desk {
  var decoder = Decoder.new(expected, formats: formats)
  if is_swapped { decoder.set_buttons_swapped(true) }
  Desk { decoder }
}

// A packet that moves by 1,0 for each header, several times over.
fn Desk.stream(edit self, headers: [u8], times: Size = 5, dx: u8 = 1) -> List<TimedByte> {
  stream = after(@now, sent_bytes(headers.map(header => [header, dx, 0]), times))
  @now = stream[stream.size - 1].at
  stream
}

fn Desk.take_in(edit self, stream: [TimedByte]) { @events.append(feed(edit @decoder, stream)) }

fn Desk.send(edit self, headers: [u8], times: Size = 5, dx: u8 = 1) {
  stream = @stream(headers, times, dx)
  @take_in(stream)
}

fn Desk.rest(edit self) { @now += 500ms }

fn Desk.tick(edit self) {
  deadline = @decoder.deadline() else panic("a byte has just come")
  @decoder.tick(deadline, event => @events.push(event))
}

fn Desk.finish(edit self) { @decoder.finish(event => @events.push(event)) }

fn Desk.check_end(edit self, moves: Size, input: [Event]) {
  @finish()
  check_buttons(@events)
  expect moves_in(@events) == List.filled(moves, Motion { dx: 1 })
  expect buttons_and_formats_in(@events) == input
}

test "left is clicked as right, and right as left" {
  var desk = Desk.new(is_swapped: true)
  desk.send([0x08, 0x09, 0x08, 0x0a, 0x08])
  desk.check_end(moves: 25, clicks([:right, :left]))
}

test "the other buttons aren't swapped" {
  var desk = Desk.new(is_swapped: true)
  desk.send([0x08, 0x0c, 0x08, 0x18, 0x08, 0x28, 0x08])
  desk.check_end(moves: 35, clicks([:middle, :back, :forward]))
}

test "left is still reported before right" {
  var desk = Desk.new(is_swapped: true)
  desk.send([0x08, 0x0b, 0x08])
  desk.check_end(moves: 15, [:press(:left), :press(:right), :release(:left), :release(:right)])
}

fn Desk.stroke(edit self) {
  @send([0x08, 0x09, 0x08])
  @tick()
  @rest()
}

test "the swap is off at first, and is turned on and off between strokes" {
  var desk = Desk.new(is_swapped: false)
  expect not desk.decoder.buttons_swapped()
  desk.stroke()

  for _ in 0..2 { desk.decoder.set_buttons_swapped(true) }
  expect desk.decoder.buttons_swapped()
  desk.stroke()

  desk.decoder.set_buttons_swapped(false)
  expect not desk.decoder.buttons_swapped()
  desk.stroke()
  desk.check_end(moves: 45, clicks([:left, :right, :left]))
}

test "a press that was being held back is swapped too" {
  var desk = Desk.new(is_swapped: false)
  desk.send([0x08])
  desk.send([0x09], times: 1, dx: 0)
  expect buttons_and_formats_in(desk.events).is_empty()

  desk.decoder.set_buttons_swapped(true)
  desk.tick()
  expect buttons_and_formats_in(desk.events) == [:press(:right)]

  desk.rest()
  desk.send([0x08], times: 1, dx: 0)
  expect buttons_and_formats_in(desk.events) == [:press(:right)]
  desk.check_end(moves: 5, clicks([:right]))
}

test "the swap lasts through a change of format and the end of a stream" {
  var desk = Desk.new(is_swapped: true, ps2(), [ps2(), serial()])
  desk.send([0x08, 0x09, 0x08])
  desk.rest()
  desk.send([0x40, 0x60, 0x40])
  desk.finish()
  desk.send([0x40, 0x60, 0x40])
  desk.check_end(moves: 45, clicks([:right]) + [:format(serial())] + clicks([:right, :right]))
}

test "a format's only button is swapped" {
  format = Format.describe(Description { ..ps2_description, right: none, middle: none })
  var desk = Desk.new(is_swapped: true, format, [format])
  desk.send([0x08, 0x09, 0x08])
  desk.check_end(moves: 15, clicks([:right]))
}

test "the swap lasts through a lost byte" {
  var desk = Desk.new(is_swapped: true)
  stream = desk.stream([0x08], times: 20) + desk.stream([0x09, 0x08])
  desk.take_in(without(stream, 5 * 3 + 1))
  desk.check_end(moves: 27, clicks([:right]))
}

// The device's left button is down, and has been reported, when the swap is changed.
fn changed_in_drag(was_swapped: Bool) -> Desk {
  var desk = Desk.new(was_swapped)
  desk.send([0x08, 0x09])
  desk.decoder.set_buttons_swapped(not was_swapped)
  desk
}

const left_and_right: [(Bool, Button, Button); 2] = [(false, :left, :right), (true, :right, :left)]

test "a drag outlasts a change of the swap, and ends as the button that it began as" {
  (was_swapped, before, after) = each(left_and_right)
  var desk = changed_in_drag(was_swapped)
  desk.send([0x09, 0x0d, 0x09])
  expect buttons_and_formats_in(desk.events) == [Event.press(before)] + clicks([:middle])

  desk.send([0x08, 0x09, 0x08])
  desk.check_end(
    moves: 40,
    [Event.press(before)] + clicks([:middle]) + [:release(before)] + clicks([after]),
  )
}

test "a loss releases such a drag, and its button has to be seen up whatever it's now called" {
  (was_swapped, before, after) = each(left_and_right)
  var desk = changed_in_drag(was_swapped)
  stream = desk.stream([0x09], times: 20)
  desk.take_in(without(stream, 5 * 3 + 1))
  expect buttons_and_formats_in(desk.events) == clicks([before])

  desk.send([0x08, 0x09, 0x08])
  desk.check_end(moves: 42, clicks([before, after]))
}

test "a press that takes the name of such a drag ends it, and the drag's button presses no more" {
  (was_swapped, before, after) = each(left_and_right)
  var desk = changed_in_drag(was_swapped)
  desk.send([0x0b])
  expect buttons_and_formats_in(desk.events) == clicks([before]) + [:press(before)]

  // Either button may come up first.
  desk.send([each(u8(0x09), 0x0a), 0x08, 0x09, 0x08])
  desk.check_end(moves: 35, clicks([before, before, after]))
}

test "a swap that's changed and changed back during a drag has no effect" {
  var desk = changed_in_drag(was_swapped: false)
  desk.send([0x09])
  desk.decoder.set_buttons_swapped(false)
  desk.send([0x0b, 0x08])
  desk.check_end(moves: 25, [:press(:left), :press(:right), :release(:left), :release(:right)])
}
