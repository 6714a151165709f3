// Scores every way of reading a short run of bytes: each listed format, at each alignment.
//
// A score is the evidence, in bits, that the run is such packets and not noise. One wrong fixed bit
// rules a reading out. A reading's whole state is two bits and three bytes, and the bytes of one
// format's readings share a word, so that a single addition updates them all.

import ../formats { Format, PacketSize, max_packet_size, built_in }
import ./plausibility { Worth, described_points, for_each_byte, worth }
import ./roster { Listed, Roster, Row }

// The longest run that can be scored.
pub const max_run = 4 * max_packet_size

// What a pause is worth to the readings in which it falls between two packets.
const pause_score = 6

// The lead that settles a question. It's more than one pause, since one can be a hiccup of the
// host.
const margin = 8

// The lead in pauses by which another reading can displace one whose fixed bits are still right.
pub const pauses_to_overrule = 3

// A reading whose first packet begins `start` bytes into the run.
pub data Reading { format: Listed, start: Int } where 0 <= start < format.size

// A reading's number, which is `8 * format.row + start`.
type Lane = Int where 0 <= it < 32

// A word for each format, with a byte for each of its readings. No run is long enough to fill a
// byte, so the arithmetic on these words needs no test for overflow.
type Rows = [u64; 4]

pub type Scores {
  pub readonly size: Size = 0,

  // A bit for each lane of a listed format, of a described one, and that isn't ruled out.
  listed: u32,
  described: u32,
  alive: u32,
  points: Rows = [0; 4],
  pauses: Rows = [0; 4],

  // Whether every byte has followed a pause, and the counts of just the long ones.
  pub readonly is_slow_line: Bool = true,
  long_pauses: Rows = [0; 4],

  // The lanes that were alive before the tracker's latest packet.
  were_alive: u32,

  // The last eight bytes, with the latest lowest. They may be from before the run. Only a described
  // format needs the eight before those.
  recent: u64 = 0,
  older: u64 = 0,
} where size <= max_run

pub fn Scores.new(roster: Roster) -> Scores {
  var listed = u32(0), described = u32(0)
  for row in roster.rows {
    format = row else continue
    lanes = ((u32(1) << format.size) - 1) << (8 * format.row)
    listed |= lanes
    if roster.format(format) is :described(_) { described |= lanes }
  }

  Scores { listed, described, alive: listed, were_alive: listed }
}

// Begins a new run, in which every reading is possible again.
pub fn Scores.restart(edit self) {
  (@size, @alive, @points, @pauses) = (0, @listed, [0; 4], [0; 4])
  (@is_slow_line, @long_pauses, @were_alive) = (true, [0; 4], @listed)
}

// Says that the tracker is done with its latest packet.
pub inline fn Scores.end_packet(edit self) { @were_alive = @alive }

// Whether the tracker's latest packet has ruled out any reading.
pub fn Scores.has_just_ruled_out(self) -> Bool { @alive != @were_alive }

pub inline fn Scores.add(edit self, byte: u8, follows_pause: Bool, roster: Roster) {
  require @size < max_run
  claim every format: Listed {
    is_inside = follows_pause and old @size % format.size != 0
    if roster.has(format) and (old self).has_exact_counts(format) {
      @has_exact_counts(format)
        and @most_inside(format) <= (old self).most_inside(format) + Int(is_inside)
    }
  }

  if follows_pause { @count_pause(roster) } else { @is_slow_line = false }
  if roster.is_default { @add_to_all_lanes(byte) } else { @add_lane_by_lane(byte, roster) }
  @recent = (@recent <<% 8) | byte
  @size += 1
}

inline fn Scores.add_to_all_lanes(edit self, byte: u8) {
  require @size < max_run

  here = boundaries[@size]
  @alive &= ~(here.lanes & bad_as_header[byte])
  @alive &= ~(boundaries[@size + 1].lanes & bad_as_last[byte])
  @add_points(:mouse, 0, byte, here.ones)
  @add_points(:wheel_mouse, 1, byte, here.ones)
  @add_points(:touchpad, 2, byte, here.ones)
  @add_points(:fine_touchpad, 3, byte, here.ones)
}

// The byte is a header in one of the format's readings, and data in the rest.
inline fn Scores.add_points(edit self, format: Format, row: Row, byte: u8, header_ones: Rows) {
  Worth { as_header, as_data } = worth(byte, @byte_before(format.size()))
  @points[row] +%= (one_in_each_byte *% as_data)
    +% (header_ones[row] *% (u64(as_header) -% as_data))
}

// This does the same for any list. Few readings are alive for long, and only those need points.
fn Scores.add_lane_by_lane(edit self, byte: u8, roster: Roster) {
  for row in roster.rows {
    format = row else break
    position = @size % format.size
    for start in 0..format.size {
      lane = 8 * format.row + start
      if not @is_alive(lane) { continue }
      offset = if start <= position { position - start } else { position - start + format.size }
      if format.allows(offset, byte) {
        @points[format.row] +%= u64(@points_at(offset, byte, roster.format(format))) <<% (8 * start)
      } else {
        @alive &= ~(u32(1) << lane)
      }
    }
  }

  @older = (@older <<% 8) | (@recent >> 56)
}

fn Scores.points_at(self, offset: Size, byte: u8, format: Format) -> Size {
  require offset < format.size()

  if format is :described(layout) {
    // A packet's bytes up to this offset, with the first lowest.
    back = 8 * (layout.size - 1)
    (now, then) = ((@recent <<% 8) | byte, (@recent >> back) | (@older <<% (64 - back)))
    unused = 8 * (7 - offset)
    return described_points(
      layout,
      offset,
      (now <<% unused).swap_bytes(),
      (then <<% unused).swap_bytes(),
    )
  }

  Worth { as_header, as_data } = worth(byte, @byte_before(format.size()))
  if offset == 0 { as_header } else { as_data }
}

// The byte that had the next one's place in the packet before.
fn Scores.byte_before(self, size: PacketSize) -> u8 { u8.wrap(@recent >> (8 * (size - 1))) }

// A pause suggests that the next byte begins a packet.
inline fn Scores.count_pause(edit self, roster: Roster) {
  claim every format: Listed {
    (before, after) = (old @pauses[format.row], @pauses[format.row])
    if roster.has(format) { has_counted(before, after, @size % format.size) }
  }

  spec before = @pauses
  for row, one in @boundary(roster).ones { @pauses[row] +%= one }
  prove every format: Listed {
    if roster.has(format) {
      has_counted(before[format.row], @pauses[format.row], @size % format.size)
    }
  } by {
    counts_one(before[format.row], @size % format.size)
  }
}

// A long pause rules out each reading that's partway through a packet.
pub fn Scores.add_long_pause(edit self, roster: Roster) {
  @alive &= @boundary(roster).lanes
  @count_pause(roster)
  @count_long_pause(roster)
}

// Says that the pause before the next byte is a long one.
pub fn Scores.begin_burst(edit self, roster: Roster) { @count_long_pause(roster) }

fn Scores.count_long_pause(edit self, roster: Roster) {
  for row, one in @boundary(roster).ones { @long_pauses[row] +%= one }
}

pub fn Scores.without_short_pauses(self) -> Scores { Scores { ..self, pauses: @long_pauses } }

inline fn Scores.boundary(self, roster: Roster) -> Boundary {
  claim result.is_at(@size, roster)

  if roster.is_default { boundaries[@size] } else { Boundary.at(@size, roster) }
}

// Whether the run shows that it begins with a packet of this format. That reading has to reach any
// `min_score`, and lead every other, with a head start over those of other formats.
//
// It also has to lead on pauses alone. Movement can look like anything, so it may cast doubt on a
// reading but never proves one.
pub fn Scores.confirms(self, format: Listed, head_start: u8, min_score: u8?) -> Bool {
  lane = 8 * format.row
  if not @is_alive(lane) { return false }
  (score, pauses) = (@score(lane), byte_of(@pauses, lane))

  // Pauses inside its packets count against it, even if they suit no rival that's left, since a
  // second lost byte can rule out the true reading.
  inside = largest_byte(@pauses[format.row] >> 8)
  if inside > pauses { return false }
  if min_score is some(least) and score - pause_score * inside < least { return false }

  @all_rivals(lane, rival => {
    lead = @lead_on_pauses(lane, rival) + min(@lead_on_points(lane, rival), 0)
    if rival / 8 == format.row { return lead >= margin }

    // Pauses that fall everywhere begin more packets of a short format than of a long one. So the
    // lead over another format is only as many as it has beyond those inside its own packets.
    min(lead, pause_score * (pauses - inside)) + head_start >= margin
  })
}

// How many more pauses there are between the packets of the reading that begins the run than at any
// one offset inside them.
pub fn Scores.pauses_in_favor(self, format: Listed) -> Int {
  byte_of(@pauses, 8 * format.row) - largest_byte(@pauses[format.row] >> 8)
}

// Whether the pauses keep falling inside the packets of the reading that begins the run, and
// between those of another alignment.
pub fn Scores.is_out_of_step(self, format: Listed) -> Bool {
  claim if @most_inside(format) <= 2 { not result }

  if (@pauses[format.row] >> 8) == 0 { return false }
  lane = 8 * format.row
  not @all_rivals(lane, rival => {
    lead = byte_of(@pauses, rival) - byte_of(@pauses, lane)
    rival / 8 != format.row or lead < pauses_to_overrule
  })
}

// The most pauses at any one offset inside the packets of the reading that begins the run.
pub spec fn Scores.most_inside(self, format: Listed) -> Int {
  most_above_first(@pauses[format.row])
}

// Whether none of the format's counts of pauses is high enough to spill into the next.
pub spec fn Scores.has_exact_counts(self, format: Listed) -> Bool {
  byte_at(@pauses[format.row], 0) <= @size and @most_inside(format) <= @size
}

pub spec fn Scores.is_fresh(self) -> Bool { @size == 0 and @pauses == [0; 4] }

spec fn most_above_first(word: u64) -> Int {
  opaque

  max(
    max(max(byte_at(word, 1), byte_at(word, 2)), max(byte_at(word, 3), byte_at(word, 4))),
    max(max(byte_at(word, 5), byte_at(word, 6)), byte_at(word, 7)),
  )
}

// Whether the word's counts have grown by no more than one pause at this offset.
spec fn has_counted(before: u64, after: u64, offset: Int) -> Bool {
  if byte_at(before, 0) <= max_run and most_above_first(before) <= max_run {
    byte_at(after, 0) <= byte_at(before, 0) + 1
      and most_above_first(after) <= most_above_first(before) + Int(offset != 0)
  }
}

proof fn counts_one(word: u64, offset: Int) {
  require 0 <= offset < max_packet_size
  claim has_counted(word, word +% (u64(1) << (8 * offset)), offset)

  after = word +% (u64(1) << (8 * offset))
  if byte_at(word, offset) <= max_run {
    prove every i in 0..8 { byte_at(after, i) == byte_at(word, i) + Int(i == offset) } by bits
  }
}

spec fn byte_at(word: u64, index: Int) -> Int {
  require 0 <= index < 8

  u8.wrap(word >> (8 * index))
}

// Returns the reading that has just completed a packet and clearly leads all the others, if any.
pub fn Scores.leader(self, roster: Roster) -> Reading? {
  claim if result is some(reading) {
    roster.has(reading.format)
      and @size >= reading.format.size
      and reading.start == @size % reading.format.size
  }

  var candidates = @alive & @boundary(roster).after_packet
  while candidates != 0 {
    // This shows that there are at most 32 passes.
    decreases candidates.count_ones()

    lane = candidates.trailing_zeros()
    candidates &= candidates - 1
    format = roster.rows[lane / 8] else continue
    if @size >= format.size and @leads_all(lane) {
      return Reading { format, start: @size % format.size }
    }
  }

  none
}

fn Scores.leads_all(self, lane: Lane) -> Bool {
  @all_rivals(lane, rival => @lead_on_pauses(lane, rival) + @lead_on_points(lane, rival) >= margin)
}

pub fn Scores.rules_out_all(self) -> Bool { @alive == 0 }

fn Scores.is_alive(self, lane: Lane) -> Bool { ((@alive >> lane) & 1) == 1 }

fn Scores.score(self, lane: Lane) -> Int {
  byte_of(@points, lane) - @size + pause_score * byte_of(@pauses, lane)
}

// A described format's points only tell it from noise. They can't be set against another reading's,
// which may have more bits to score, or see perfect stillness in bytes that are really ignored.
fn Scores.lead_on_points(self, lane: Lane, rival: Lane) -> Int {
  if @described != 0 and (((@described >> lane) | (@described >> rival)) & 1) == 1 { return 0 }
  byte_of(@points, lane) - byte_of(@points, rival)
}

fn Scores.lead_on_pauses(self, lane: Lane, rival: Lane) -> Int {
  pause_score * (byte_of(@pauses, lane) - byte_of(@pauses, rival))
}

// Whether the test holds for every other reading that isn't ruled out.
fn Scores.all_rivals(self, lane: Lane, test: fn(Lane) -> Bool) -> Bool {
  var rivals = @alive & ~(u32(1) << lane)
  while rivals != 0 {
    // This shows that there are at most 32 passes.
    decreases rivals.count_ones()

    if not test(rivals.trailing_zeros()) { return false }
    rivals &= rivals - 1
  }

  true
}

fn byte_of(rows: Rows, lane: Lane) -> Int { u8.wrap(rows[lane / 8] >> (8 * (lane % 8))) }

fn largest_byte(word: u64) -> Int {
  var largest = u8(0), rest = word
  while rest != 0 {
    // This shows that there are at most 64 passes.
    decreases 64 - rest.leading_zeros()

    largest = max(largest, u8.wrap(rest))
    rest >>= 8
  }

  largest
}

// The rest of this file is lookup tables for the default list, which are worked out when the
// program is built.

// The lanes of the formats in which a byte has the wrong fixed bits.
const bad_as_header = for_each_byte(byte => lanes_of(format => not format.is_header(byte)))
const bad_as_last = for_each_byte(byte => lanes_of(format => not format.is_last_byte(byte)))

const one_in_each_byte: u64 = 0x0101_0101_0101_0101

// The readings in which a packet begins at some position of the run, as bits and as bytes, and
// those of them that have had a whole packet by then.
data Boundary { lanes: u32, ones: Rows, after_packet: u32 = 0 }

spec fn Boundary.is_at(self, position: Size, roster: Roster) -> Bool {
  every format: Listed {
    if roster.has(format) {
      @ones[format.row] == u64(1) << (8 * (position % format.size))
    }
  }
}

const boundaries = all_boundaries(Roster.of(built_in))

fn all_boundaries(roster: Roster) -> [Boundary; max_run + 1] {
  var all = [Boundary { lanes: 0, ones: [0; 4] }; max_run + 1]
  for position in 0..=max_run { all[position] = Boundary.at(position, roster) }
  all
}

fn Boundary.at(position: Size, roster: Roster) -> Boundary {
  claim result.is_at(position, roster)

  var boundary = Boundary { lanes: 0, ones: [0; 4] }
  for row in roster.rows {
    format = row else continue
    start = position % format.size
    lane = u32(1) << (8 * format.row + start)
    boundary.lanes |= lane
    if position >= format.size { boundary.after_packet |= lane }
    boundary.ones[format.row] = u64(1) << (8 * start)
  }

  boundary
}

fn lanes_of(is_chosen: fn(Format) -> Bool) -> u32 {
  var lanes = u32(0)
  for row, format in built_in {
    if is_chosen(format) { lanes |= ((u32(1) << format.size()) - 1) << (8 * row) }
  }

  lanes
}
