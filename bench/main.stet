// Times the decoder on ten million bytes of each kind of stream, which is hours of a busy mouse.
import formats { Bit, Description, Format, bits_of, built_in }
import random
import realigner { Decoder }
import simulator { Device, Hand, Pace, TimedByte }

const stream_size = 10_000_000

fn by_hand(format: Format, pace: Pace = Pace {}) -> List<TimedByte> {
  var device = Device { format, pace }, hand = Hand.new(1)
  while device.stream.size < stream_size { device.send(hand.next(format)) }
  device.stream
}

fn time(name: Str, stream: [TimedByte], formats: [Format] = built_in) {
  var decoder = Decoder.new(formats: formats), events = 0
  start = Clock.monotonic()
  for sample in stream {
    decoder.push(sample.byte, sample.at, _ => { events += 1 })
  }

  nanoseconds = (Clock.monotonic() - start).float_seconds() * 1e9 / F64(stream.size)
  Console.print(
    "{name.pad_end(18)}{nanoseconds.to_fixed(1).pad_start(5)} ns a byte, {events} events"
  )
}

// A format with as many bits to read as there can be, and only three fixed ones.
fn widest(number: Int) -> Format {
  marks = bits_of(0, 5, 7)
  Format.describe(Description {
    name: "widest {number}",
    size: 6,
    zeros: marks.filter(mark => ((number >> (mark.bit - 5)) & 1) == 0),
    ones: marks.filter(mark => ((number >> (mark.bit - 5)) & 1) == 1),
    left: Bit { byte: 0, bit: 0 },
    dx: bits_of(1, 7, 0) + bits_of(2, 7, 0),
    dy: bits_of(3, 7, 0) + bits_of(4, 7, 0),
    scroll: bits_of(5, 7, 0),
  })
}

fn main() {
  for format in built_in { time(format.name(), by_hand(format)) }
  time("mouse, no pauses", by_hand(:mouse, Pace { between_packets: 1ms }))

  var rng = random.new(1)
  time("mouse, 1% lost", by_hand(:mouse).filter(_ => not rng.chance(0.01)))
  noise = rng.bytes(stream_size)
  time("noise", List.filled_by(noise.size, i => TimedByte { byte: noise[i], at: 1ms * i }))

  time("mouse alone", by_hand(:mouse), [:mouse])
  described = List.filled_by(4, number => widest(number))
  time("one described", by_hand(described[1]), described[1..2])
  time("four described", by_hand(described[1]), described)
  zeros = List.filled_by(stream_size, i => TimedByte { byte: 0, at: 1ms * i })
  time("four, in doubt", zeros, described)
}
