import random
import ../formats { Bit, Description }
import ../tests/support/drawn_lists { any_description }
import ./fixtures { Sample, all, listed, samples_of }

data NotARun {}

const mouse = listed(:mouse)
const touchpad = listed(:touchpad)

fn Scores.score(self, lane: Lane) -> Int { @score_of_bytes(lane) + pause_score * @pauses.at(lane) }

fn scored(hex: Str) -> Scores {
  var scores = Scores.new(all)
  for Sample { byte, follows_pause } in samples_of(hex) {
    if scores.size == max_run { fail NotARun {} }
    scores.add(byte, follows_pause, all)
  }

  scores
}

test "fixed bits settle the alignment in a packet, and the format in two" {
  expect scored("08 01 02").confirms(mouse, 16, 4)
  expect not scored("08 01 02").confirms(mouse, 0, 4)
  expect scored("08 01 02 08 01 02").confirms(mouse, 0, 4)
  expect not scored("08 01 02 01 02 08").confirms(mouse, 16, 4)
}

test "a touchpad's last byte has a fixed bit too" {
  expect scored("88 01 02 00 7f").confirms(touchpad, 16, 4)
  expect not scored("88 01 02 00 80").confirms(touchpad, 16, 4)
}

test "movement that looks like a header takes two pauses to settle" {
  expect not scored("08 09 00 08 0c 00 08 0a 00 08 0b 00").confirms(mouse, 16, 4)
  expect not scored(", 08 09 00").confirms(mouse, 16, 4)
  expect scored(", 08 09 00 , 08 09 00").confirms(mouse, 16, 4)
}

test "wild movement isn't confirmed, though its fixed bits are right" {
  expect scored("08 70 91 08 71 93").confirms(mouse, 0, 12)
  expect not scored("08 70 91 08 b1 53").confirms(mouse, 0, 12)
}

test "a long pause rules out the readings that it would split" {
  var whole = scored("08 09 00"), split = scored("08 09")
  whole.add_long_pause(all)
  split.add_long_pause(all)
  expect whole.confirms(mouse, 16, 4)
  expect not split.confirms(mouse, 16, 4)
}

test "three pauses between another alignment's packets put a reading out of step" {
  expect not scored("09 00 , 08 09 00 , 08").is_out_of_step(mouse)
  expect scored("09 00 , 08 09 00 , 08 09 00 , 08").is_out_of_step(mouse)

  // These pauses would suit an alignment that the fixed bits have ruled out.
  expect not scored("08 00 , 01 08 00 , 01 08 00 , 01").is_out_of_step(mouse)
}

test "the leader is found from the middle of a packet" {
  expect scored("02 00 40 01").leader(all) is none
  expect scored("02 00 40 01 02 00").leader(all)
    == Reading { format: listed(:wheel_mouse), start: 2 }
  expect scored("00 00 00 00 00 00").rules_out_all()
}

test "pauses inside a reading's packets count against it, though no other is left" {
  expect scored(", 08 01 02").confirms(mouse, 16, 4)
  expect not scored("08 01 , 02").confirms(mouse, 16, 4)
}

// These bytes are a fine touchpad's too, from the second on.
test "pauses tell two formats apart, unless every byte has one" {
  expect scored(", 08 f6 01 , 08 f6 01 , 08 f6 01 , 08 f6 01").confirms(mouse, 0, 16)
  everywhere = scored(", 08 , f6 , 01 ".repeat(4))
  expect not everywhere.confirms(mouse, 0, 16) and everywhere.confirms(mouse, 16, 16)
}

// The plain version, which scores each reading by itself from the whole run.

data Run { before: [u8; 12], samples: List<Sample>, ends_in_long_pause: Bool }
data Fit { reading: Reading, is_described: Bool, is_possible: Bool, pauses: Int, score: Int }

fn plain_data_score(byte: u8, earlier: u8) -> Int {
  speed = Int(i8.wrap(byte)).abs()
  change = Int(i8.wrap(Int(byte) - earlier)).abs()
  if speed == 0 or change == 0 { return 5 }
  if change <= 3 { return 3 }
  if speed <= 3 or change <= 8 { return 2 }
  if speed <= 15 { 0 } else { -1 }
}

fn is_one(bytes: [u8], bit: Bit) -> Bool { ((bytes[bit.byte] >> bit.bit) & 1) == 1 }

fn plain_number(bytes: [u8], bits: [Bit]) -> Int {
  var value = -Int(is_one(bytes, bits[0]))
  for bit in bits[1..] { value = 2 * value + Int(is_one(bytes, bit)) }
  value
}

fn plain_number_score(value: Int, earlier: Int, width: Int) -> Int {
  (speed, change) = (
    value.abs(),
    min((value - earlier).floor_mod(1 << width), (earlier - value).floor_mod(1 << width)),
  )
  missing = max(8 - width, 0)
  if speed == 0 or change == 0 { return max(5 - missing, 1) }
  if change <= 3 { return max(3 - missing, -1) }
  if speed <= 3 or change <= 8 { return max(2 - missing, -1) }
  if speed <= 15 and missing == 0 { 0 } else { -1 }
}

// The score of the last of a packet's bytes so far, given as many of the packet before.
fn plain_described_score(description: Description, bytes: [u8], earlier: [u8]) -> Int {
  Description { zeros, ones, left, right, middle, back, forward, dx, dy, scroll, .. } = description
  offset = bytes.size - 1
  fixed = (zeros + ones).filter(bit => bit.byte <= offset)
  var score = Int(fixed.count(bit => bit.byte == offset))

  buttons = [left, right, middle, back, forward].filter_map(bit => bit)
  if buttons.map(bit => bit.byte).max() == offset {
    is_steady = (buttons + fixed).all(bit => is_one(bytes, bit) == is_one(earlier, bit))
    score += if is_steady { max(buttons.size - 1, 1) } else { -1 }
  }

  for bits in [dx, dy, scroll] {
    if bits.map(bit => bit.byte).max() == offset {
      score += plain_number_score(plain_number(bytes, bits), plain_number(earlier, bits), bits.size)
    }
  }

  max(score, -1)
}

fn plain_fit(run: Run, reading: Reading, description: Description?) -> Fit {
  Reading { format, start } = reading
  bytes = concat([run.before[..], run.samples.map(sample => sample.byte)])
  var is_possible = true, pauses = 0, score = 0
  for at, sample in run.samples {
    offset = (at - start).floor_mod(format.size)
    earlier = bytes[run.before.size + at - format.size]
    if not format.allows(offset, sample.byte) { is_possible = false }
    if offset == 0 { pauses += Int(sample.follows_pause) }
    if description is some(described) {
      packet_start = run.before.size + at - offset
      (packet, before) = (bytes[packet_start..], bytes[packet_start - format.size..])
      score += plain_described_score(described, packet[..=offset], before[..=offset])
    } else if offset == 0 {
      score += if sample.byte == earlier { 7 } else { 2 }
    } else {
      score += plain_data_score(sample.byte, earlier)
    }
  }

  if run.ends_in_long_pause {
    if (run.samples.size - start) % format.size == 0 { pauses += 1 } else { is_possible = false }
  }

  Fit {
    reading,
    is_described: description is not none,
    is_possible,
    pauses,
    score: score + 6 * pauses,
  }
}

fn plain_fits(run: Run, roster: Roster, descriptions: [Description]) -> List<Fit> {
  roster.rows.filter_map(row => row).flat_map(format => {
    description = descriptions.first_where(it => it.name == roster.format(format).name())
    List.filled_by(format.size, start => plain_fit(run, Reading { format, start }, description))
  })
}

fn others_than(own: Fit, fits: [Fit]) -> List<Fit> {
  fits.filter(fit => fit.is_possible and fit.reading != own.reading)
}

fn plain_lead(own: Fit, other: Fit) -> Int {
  if own.is_described or other.is_described {
    6 * (own.pauses - other.pauses)
  } else {
    own.score - other.score
  }
}

fn plain_confirms(own: Fit, fits: [Fit], head_start: Int, min_score: u8?) -> Bool {
  format = own.reading.format
  shifted = fits.filter(fit => fit.reading.format == format and fit.reading != own.reading)
  is_in_step = shifted.all(fit => {
    is_too_low = min_score is some(least) and own.score - 6 * fit.pauses < least
    fit.pauses <= own.pauses and not is_too_low
  })

  own.is_possible and is_in_step and others_than(own, fits).all(other => {
    is_same_format = other.reading.format == format
    needed = if is_same_format { 8 } else { 8 - head_start }
    to_outdo = if is_same_format { [other] } else { shifted + [other] }
    plain_lead(own, other) >= needed
      and to_outdo.all(fit => 6 * (own.pauses - fit.pauses) >= needed)
  })
}

fn plain_leader(fits: [Fit], size: Int) -> Reading? {
  fits.first_where(fit => {
    Reading { format, start } = fit.reading
    fit.is_possible
      and size > start
      and (size - start) % format.size == 0
      and others_than(fit, fits).all(other => plain_lead(fit, other) >= 8)
  })?.reading
}

// Something like packets of some format, since random bytes would soon rule out every reading.
fn random_run(edit rng: random.Rng, format: Format) -> Run {
  (start, size) = (rng.below(2) * rng.below(format.size()), rng.below(max_run + 1))
  likely = [u8(0), 0xfe, 0x09, 0x41, format.header_bits(), u8(rng.below(256))]
  data_byte = likely[rng.below(likely.size)]
  pause_offset = rng.below(format.size() + 1)

  var samples = List<Sample>()
  for at in 0..size {
    offset = (at + start) % format.size()
    data = if offset == 0 { 0 } else { data_byte +% u8(rng.below(4).pow(2)) }
    byte = if offset == 0 or format is :described(_) {
      (data & ~format.fixed_bits().masks[offset]) | format.fixed_bits().values[offset]
    } else {
      data
    }

    samples.push(Sample {
      byte: if rng.below(12) == 0 { u8(rng.below(256)) } else { byte },
      follows_pause: (offset == pause_offset) != (rng.below(10) == 0),
    })
  }

  var before = [u8(0); 12]
  for edit byte in before { byte = likely[rng.below(likely.size)] }
  Run { before, samples, ends_in_long_pause: rng.below(4) == 0 }
}

// Each head start and least score that the tracker asks for.
const demands: [(u8, u8?); 5] = [(0, 16), (16, 16), (16, 4), (0, none), (16, none)]

test "the scores agree with the plain version" (seed: Int) {
  is_default = each(true, false)
  var rng = random.new(seed)
  for _ in 0..100 {
    descriptions = ["one", "two"].map(name => any_description(edit rng, name))
    candidates = descriptions.map(it => Format.describe(it)) + built_in
    chosen = candidates.filter(_ => rng.chance(0.35))
    formats: List<Format> = if is_default { built_in } else { chosen }
    roster = Roster.of(formats) catch _ { continue }
    run = random_run(edit rng, formats[rng.below(formats.size)])
    var scores = Scores.new(roster)
    for byte in run.before { scores.add(byte, true, roster) }
    scores.restart()
    for sample in run.samples { scores.add(sample.byte, sample.follows_pause, roster) }
    if run.ends_in_long_pause { scores.add_long_pause(roster) }

    fits = plain_fits(run, roster, descriptions)
    expect scores.leader(roster) == plain_leader(fits, run.samples.size)
    expect scores.rules_out_all() == fits.all(fit => not fit.is_possible)
    for fit in fits.filter(it => it.is_possible) {
      expect scores.score(lane_of(fit.reading.format, fit.reading.start)) == fit.score
    }

    for own in fits.filter(fit => fit.reading.start == 0) {
      format = own.reading.format
      for (head_start, min_score) in demands {
        expected = plain_confirms(own, fits, head_start, min_score)
        expect scores.confirms(format, head_start, min_score) == expected
      }

      expect scores.is_out_of_step(format) == others_than(own, fits).any(other => {
        other.reading.format == format and other.pauses >= own.pauses + 3
      })
    }
  }
}

test "the highest score that a run can reach doesn't spill into the next lane" {
  var scores = Scores.new(all)
  for _ in 0..6 { scores.add(0x08, false, all) }
  scores.restart()
  for _ in 0..max_run { scores.add(0x08, true, all) }
  for start in 0..3 { expect scores.score(start) == 8 * 7 + 16 * 5 + 8 * 6 }
}
