// A described mouse that moves so briskly that only its fixed bits tell it from noise.
import formats { Motion }
import realigner { Event }
import simulator { Pace }
import ./helpers {
  decode, moves_in, moves_of, moving, presses_in, sent, slow_line, untimed, without,
}
import ./mice { ps2, serial }

// Left is down in packets 101 to 120.
const stroke = List.filled_by(400, i => {
  speed: i16 = if i % 2 == 0 { 70 } else { 80 }
  moving(speed, speed, if 100 <= i < 120 { [:left] } else { [] })
})

const click: List<Event> = [:press(:left), :release(:left)]

fn other_input(events: [Event]) -> List<Event> {
  events.filter(event => event is not :move(_) | :alignment(_))
}

test "a brisk mouse soon moves and clicks again after a lost byte, even without pauses" {
  (format, pace) = each((serial(), slow_line), (ps2(), untimed))
  events = decode(without(sent(stroke, format, pace), 10 * 3 + 1), formats: [format])
  moves = moves_in(events)
  expect moves.size >= 375
  expect moves.all(it => it == Motion { dx: 70, dy: 70 } or it == Motion { dx: 80, dy: 80 })
  expect other_input(events) == click
}

test "a brisk mouse clicks, though each of its packets is a lone one" {
  events = decode(sent(stroke, ps2(), Pace { between_packets: 23ms }), formats: [ps2()])
  expect moves_in(events) == moves_of(stroke)
  expect other_input(events) == click
}

test "a brisk mouse that wasn't expected is announced and clicks, even on a slow line" {
  events = decode(sent(stroke, serial(), slow_line), formats: [ps2(), serial()])
  expect moves_in(events) == moves_of(stroke)
  expect other_input(events) == [Event.format(serial())] + click
}
