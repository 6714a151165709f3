// Whatever a caller does, and whatever came before.
import realigner { Decoder, Event }
import ./support/helpers {
  BuiltIn, after, by_hand, check_buttons, decode, feed, moves_in, moves_of, sent, sparse, timed,
  untimed, without,
}

type Gap = Int where 0 <= it <= 25
type Step = byte(u8, Gap) | packets(BuiltIn, Int) | tick(Gap) | finish

test "the rules about buttons always hold, and a long pause puts everything right" (
  steps: List<Step>,
  format: BuiltIn,
) {
  var decoder = Decoder.new(), events = List<Event>(), now = 0s
  for step in steps {
    match step {
      :byte(byte, gap) => {
        now += gap * 1ms
        decoder.push(byte, now, event => events.push(event))
      }
      :packets(other, seed) => {
        events.append(feed(edit decoder, after(now, sent(by_hand(seed, other, 12), other))))
        now += 12 * (5 + other.size()) * 1ms
      }
      :tick(gap) => {
        now += gap * 1ms
        decoder.tick(now, event => events.push(event))
      }
      :finish => decoder.finish(event => events.push(event))
    }
  }

  decoder.tick(now + 1s, event => events.push(event))
  packets = by_hand(1, format, 20)
  var later = feed(edit decoder, after(now + 1s, sent(packets, format)))
  expect decoder.format() == format
  decoder.finish(event => later.push(event))
  expect moves_in(later) == moves_of(packets)
  check_buttons(events + later)
}

test "ticks bring events forward, and never change them" (seed: Int, format: BuiltIn, lost: u8) {
  whole = sent(by_hand(seed, format, 30), format, each(timed, untimed, sparse))
  stream = without(whole, Int(lost) % whole.size)
  var decoder = Decoder.new(), events = List<Event>()
  for sample in stream {
    decoder.tick(sample.at, event => events.push(event))
    decoder.push(sample.byte, sample.at, event => events.push(event))
  }

  decoder.finish(event => events.push(event))
  expect events == decode(stream)
}
