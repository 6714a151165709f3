// Draws descriptions, and lists of formats.
import formats { Bit, Description, Format, built_in }
import random
import realigner { Decoder }
import ./mice { ps2, serial }

// Any description within the limits. Half have their bits in runs, and half have them scattered.
pub fn any_description(edit rng: random.Rng, name: Str) -> Description {
  size = rng.between(3, 6)
  var free = List.filled_by(8 * size, i => Bit { byte: i / 8, bit: i % 8 })
  in_header = free.remove(rng.below(8))
  if rng.chance(0.5) { rng.shuffle(edit free) }

  var description = Description { name, size, dx: [], dy: [] }
  description.dx = take_bits(edit free, any_width(edit rng, min(16, free.size - 4)))
  description.dy = take_bits(edit free, any_width(edit rng, min(16, free.size - 2)))
  if free.size >= 4 and rng.chance(0.4) {
    description.scroll = take_bits(edit free, any_width(edit rng, min(8, free.size - 2)))
  }

  if rng.chance(0.5) { rng.shuffle(edit free) } else { free.reverse() }
  for bit in take_bits(edit free, min([2, 2, 3, 5][rng.below(4)], free.size)) + [in_header] {
    if rng.chance(0.5) { description.zeros.push(bit) } else { description.ones.push(bit) }
  }

  description.left = if rng.chance(0.95) { free.pop() } else { none }
  description.right = if rng.chance(0.8) { free.pop() } else { none }
  description.middle = if rng.chance(0.6) { free.pop() } else { none }
  description.back = if rng.chance(0.3) { free.pop() } else { none }
  description.forward = if rng.chance(0.3) { free.pop() } else { none }
  description
}

fn any_width(edit rng: random.Rng, most: Int) -> Int {
  min([2, 8, 16, rng.between(2, 16), rng.between(2, 16)][rng.below(5)], most)
}

fn take_bits(edit free: List<Bit>, count: Int) -> List<Bit> {
  free.split_off(free.size - count).reversed()
}

// Any list that's accepted, of built-in and described formats in any mix.
pub fn any_list(edit rng: random.Rng) -> List<Format> {
  size = rng.between(1, 4)
  var formats = List<Format>()
  for attempt in 0..20 {
    candidate = match rng.below(8) {
      0 | 1 => built_in[rng.below(4)]
      2 => if rng.chance(0.5) { ps2() } else { serial() }
      else => Format.describe(any_description(edit rng, "drawn {attempt}"))
    }

    _ = Decoder.new(formats: formats + [candidate]) catch _ { continue }
    formats.push(candidate)
    if formats.size == size { break }
  }

  formats
}
