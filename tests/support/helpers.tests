import formats { Button, Buttons, Format, Motion, Packet, built_in }
import realigner { Alignment, Decoder, Event, Timing }
import simulator { Device, Hand, Pace, TimedByte }

// A test that takes one of these gets each of the four.
pub type BuiltIn = Format where it is not :described(_)

pub const timed = Pace {}
pub const untimed = Pace { between_packets: 1ms }
pub const slow_line = Pace { within_packet: 8ms, between_packets: 8ms }
pub const sparse = Pace { between_packets: 25ms }

// The paces that mark every packet, with a short pause before each and none inside. The last two
// are the nearest that gaps can come to being taken for another kind.
pub const marking_paces = [
  timed,
  Pace { within_packet: 2ms, between_packets: 3ms },
  Pace { within_packet: 0ms, between_packets: 19ms },
]

// A pace of each kind, whether or not it marks the packets. In the last two, the gap that a lost
// byte leaves is a short pause and a long one.
pub const all_paces = [
  timed,
  untimed,
  slow_line,
  sparse,
  Pace { ..sparse, within_packet: 8ms },
  Pace { within_packet: 2ms, between_packets: 2ms },
  Pace { within_packet: 11ms, between_packets: 11ms },
]

pub fn feed(edit decoder: Decoder, stream: [TimedByte]) -> List<Event> {
  var events = List<Event>()
  for sample in stream {
    decoder.push(sample.byte, sample.at, event => events.push(event))
  }

  events
}

// Decodes a whole stream, and fails the test if the events ever break a rule about buttons.
pub fn decode(
  stream: [TimedByte],
  expected: Format? = none,
  formats: [Format] = built_in,
  timing: Timing = Timing {},
) -> List<Event> {
  var decoder = Decoder.new(expected, timing, formats)
  var events = feed(edit decoder, stream)
  decoder.finish(event => events.push(event))
  check_buttons(events)
  events
}

pub fn check_buttons(events: [Event]) {
  var alignment = Alignment.lost, down = List<Button>()
  for event in events {
    match event {
      :press(button) => {
        expect alignment == :sure and not down.has(button)
        down.push(button)
      }
      :release(button) => {
        expect down.has(button)
        down.retain(other => other != button)
      }
      :alignment(next) => alignment = next
      :move(_) => expect alignment != :lost
      :format(_) => {}
    }

    expect alignment != :lost or down.is_empty()
  }

  expect down.is_empty()
}

pub fn moving(dx: i16, dy: i16, buttons: [Button] = []) -> Packet {
  Packet { motion: Motion { dx, dy }, buttons: Buttons.of(buttons) }
}

pub fn by_hand(seed: Int, format: Format, count: Size) -> List<Packet> {
  var hand = Hand.new(seed), packets = List<Packet>()
  for _ in 0..count { packets.push(hand.next(format)) }
  packets
}

pub fn sent(packets: [Packet], format: Format = :mouse, pace: Pace = timed) -> List<TimedByte> {
  var device = Device { format, pace }
  for packet in packets { device.send(packet) }
  device.stream
}

// Sends each stroke in its own format, with this much of a rest after each.
pub fn switching(
  strokes: [(Format, [Packet])],
  pace: Pace = timed,
  rest: Duration = 0s,
) -> List<TimedByte> {
  var device = Device { format: :mouse, pace }
  for (format, packets) in strokes {
    device.format = format
    for packet in packets { device.send(packet) }
    device.rest(rest)
  }

  device.stream
}

// Sends each packet's bytes several times over, with no simulated device to encode them.
pub fn sent_bytes(packets: [[u8; 3]], times: Size, pace: Pace = timed) -> List<TimedByte> {
  var stream = List<TimedByte>(), now = 0s
  for packet in packets {
    for index in 0..3 * times {
      now += if index % 3 == 0 { pace.between_packets } else { pace.within_packet }
      stream.push(TimedByte { byte: packet[index % 3], at: now })
    }
  }

  stream
}

pub fn without(stream: [TimedByte], index: Int) -> List<TimedByte> {
  stream[..index] + stream[index + 1..]
}

pub fn after(start: Duration, stream: [TimedByte]) -> List<TimedByte> {
  stream.map(sample => TimedByte { ..sample, at: start + sample.at })
}

// Puts a gap of exactly this length before the byte at the index.
pub fn paused_at(stream: [TimedByte], index: Int, gap: Duration) -> List<TimedByte> {
  delay = gap - (stream[index].at - stream[index - 1].at)
  stream[..index] + stream[index..].map(later => TimedByte { ..later, at: later.at + delay })
}

// All the events but those about the alignment.
pub fn input_in(events: [Event]) -> List<Event> {
  events.filter(event => event is not :alignment(_))
}

// Just the presses, the releases and the format events.
pub fn buttons_and_formats_in(events: [Event]) -> List<Event> {
  events.filter(event => event is not :move(_) | :alignment(_))
}

pub fn clicks(buttons: [Button]) -> List<Event> {
  buttons.flat_map(button => [Event.press(button), :release(button)])
}

pub fn steady_moves(count: Size, dx: i16, dy: i16) -> List<Event> {
  List.filled(count, Event.move(Motion { dx, dy }))
}

pub fn moves_in(events: [Event]) -> List<Motion> {
  events.filter_map(event => if event is :move(motion) { motion } else { none })
}

pub fn moves_of(packets: [Packet]) -> List<Motion> {
  packets.map(packet => packet.motion).filter(motion => motion != Motion {})
}

pub fn presses_in(events: [Event]) -> List<Button> {
  events.filter_map(event => if event is :press(button) { button } else { none })
}

pub fn presses_of(packets: [Packet]) -> List<Button> {
  var presses = List<Button>(), before = Buttons {}
  for packet in packets {
    presses.extend(
      Button.all.filter(button => packet.buttons.has(button) and not before.has(button))
    )
    before = packet.buttons
  }

  presses
}

pub fn formats_in(events: [Event]) -> List<Format> {
  events.filter_map(event => if event is :format(format) { format } else { none })
}

// No button is pressed more often than the packets press it.
pub fn check_clicks(events: [Event], packets: [Packet]) {
  (reported, made) = (presses_in(events), presses_of(packets))
  expect Button.all.all(
    button => reported.count(it => it == button) <= made.count(it => it == button)
  )
}

// Nor is any other format announced.
pub fn check_clicks_and_format(events: [Event], packets: [Packet], format: Format) {
  check_clicks(events, packets)
  expect formats_in(events).all(announced => announced == format)
}

// Whether `part` is `whole` with some items left out.
pub fn is_within<T: Equal>(part: [T], whole: [T]) -> Bool {
  var found = 0
  for item in whole {
    if found < part.size and part[found] == item { found += 1 }
  }

  found == part.size
}
