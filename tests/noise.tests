// Noise, which can pass for packets and click, above all in a short burst between long pauses.
import formats { Format, built_in }
import random
import realigner { Decoder }
import simulator { TimedByte }
import ./support/helpers { after, decode, feed, moving, presses_in, sent, untimed }
import ./support/mice { ps2, serial }

// It takes this much noise to be sure that some of it fits a format for several packets.
test "noise clicks nothing" {
  var rng = random.new(1)
  gap = each(1ms, 8ms)
  noise = rng.bytes(2_000_000)
  stream = List.filled_by(noise.size, i => TimedByte { byte: noise[i], at: gap * i })
  expect presses_in(decode(stream)).is_empty()
}

test "noise clicks nothing, though a short list has fewer readings to doubt it by" {
  set_time_limit(120s)
  listed = each([Format.mouse][..], [ps2()][..], [serial()][..], [ps2(), serial()][..])
  var rng = random.new(1)
  noise = rng.bytes(2_000_000)
  stream = List.filled_by(noise.size, i => TimedByte { byte: noise[i], at: 1ms * i })
  expect presses_in(decode(stream, formats: listed)).is_empty()
}

// Noise has the fixed bits of a mouse's packet one time in eight.
test "a stray burst that has nothing in its favor but its fixed bits clicks nothing" {
  stray = after(1s, sent([moving(112, -111, [:right])]))
  expect presses_in(decode(stray, each(none, Format.mouse, Format.touchpad))).is_empty()

  // One lone packet doesn't earn the format any more trust than being expected does.
  expect presses_in(decode(sent([moving(1, 0)]) + stray)).is_empty()
}

test "a run of wild packets clicks nothing, for as long as no pause bears them out" {
  cycle = [moving(112, -111, [:left]), moving(-79, 83, [:right])]
  wild = List.filled_by(20, i => cycle[i % 2])
  before = List.filled(each(0, 10), moving(1, 0))
  var decoder = Decoder.new(each(none, Format.mouse))
  expect presses_in(feed(edit decoder, sent(before + wild, :mouse, untimed))).is_empty()
}

test "two wild packets in a new format click nothing, even with a long pause on each side" {
  wild = [moving(112, -111, [:left]), moving(-79, 83, [:right])]
  expect presses_in(decode(sent(wild, :mouse, untimed), each(none, Format.touchpad))).is_empty()
}

fn any_burst(edit rng: random.Rng) -> List<u8> {
  rng.bytes([3, 3, 6, rng.between(1, 15)][rng.below(4)])
}

fn clicks_of_noise(formats: [Format], gap: Duration) -> Size {
  var rng = random.new(1), stream = List<TimedByte>(), now = 0s
  for _ in 0..100_000 {
    now += 1s
    for byte in any_burst(edit rng) {
      now += gap
      stream.push(TimedByte { byte, at: now })
    }
  }

  presses_in(decode(stream, formats: formats)).size
}

// A change that gets more real clicks through mustn't do it by raising these counts.
test "bursts of noise click no more often than they did" {
  set_time_limit(120s)
  (formats, without_pauses, on_slow_line) =
    each((built_in[..], 734, 3), ([ps2()][..], 263, 0), ([ps2(), serial()][..], 755, 7))

  expect clicks_of_noise(formats, 1ms) <= without_pauses
  expect clicks_of_noise(formats, 8ms) <= on_slow_line
}

fn clicks_of_first_bursts(gap: Duration) -> Int {
  var rng = random.new(1), count = 0
  for _ in 0..4000 {
    burst = any_burst(edit rng)
    stream = List.filled_by(burst.size, i => TimedByte { byte: burst[i], at: gap * i })
    count += presses_in(decode(stream, :mouse)).size
  }

  count
}

test "a slow line's very first burst of noise clicks as often as it does without pauses" {
  expect clicks_of_first_bursts(8ms) == 45 and clicks_of_first_bursts(1ms) == 45
}
