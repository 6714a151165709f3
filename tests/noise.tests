// Short bursts of noise between long pauses, which can pass for packets and click.
import formats { Format, built_in }
import random
import simulator { TimedByte }
import ./support/helpers { decode, presses_in }
import ./support/mice { ps2, serial }

fn clicks_of_noise(formats: [Format], gap: Duration) -> Size {
  var rng = random.new(1), stream = List<TimedByte>(), now = 0s
  for _ in 0..100_000 {
    now += 1s
    for byte in rng.bytes([3, 3, 6, rng.between(1, 15)][rng.below(4)]) {
      now += gap
      stream.push(TimedByte { byte, at: now })
    }
  }

  presses_in(decode(stream, formats: formats)).size
}

// A change that gets more real clicks through mustn't do it by raising these counts.
test "bursts of noise click no more often than they did" {
  set_time_limit(120s)
  (formats, without_pauses, on_slow_line) =
    each((built_in[..], 734, 3), ([ps2()][..], 263, 0), ([ps2(), serial()][..], 755, 7))

  expect clicks_of_noise(formats, 1ms) <= without_pauses
  expect clicks_of_noise(formats, 8ms) <= on_slow_line
}
