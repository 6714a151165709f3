// A hash of every event of 500 rough streams, which only a change that's meant to alter them may
// change.
import formats { built_in }
import random
import realigner { Decoder }
import simulator { Device, TimedByte }
import ./support/helpers { feed, slow_line, sparse, timed, untimed }
import ./support/scenes { any_stroke }

// Awkward strokes at any pace, with rests, changes of format, noise and lost bytes.
fn rough_stream(edit rng: random.Rng) -> List<TimedByte> {
  var device = Device { format: :mouse }
  for _ in 0..20 {
    if rng.chance(0.3) { device.format = built_in[rng.below(4)] }
    if rng.chance(0.5) { device.rest(1s) }
    device.pace = [timed, timed, untimed, slow_line, sparse][rng.below(5)]
    for packet in any_stroke(edit rng, device.format, rng.between(1, 30)) { device.send(packet) }
  }

  device.stream.filter(_ => not rng.chance(0.01)).map(sample => {
    if rng.chance(0.005) { TimedByte { ..sample, byte: u8(rng.below(256)) } } else { sample }
  })
}

// A commit that takes the hash again has to say which events changed, and why.
test "with no list, every event is as it was" {
  var rng = random.new(1), count = 0, hash = u64(0)
  for _ in 0..500 {
    var decoder = Decoder.new(if rng.chance(0.5) { built_in[rng.below(4)] } else { none })
    for sample in rough_stream(edit rng) {
      hash = mixed(hash, "byte")
      for event in feed(edit decoder, [sample]) {
        count += 1
        hash = mixed(hash, "{event}")
      }
    }
  }

  expect count == 195_991
  expect hash == 6361443690696472181
}

fn mixed(hash: u64, text: Str) -> u64 {
  var next = hash
  for byte in text.bytes { next = (next ^ byte) *% 0x100_0000_01b3 }
  next
}
