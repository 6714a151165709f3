// Scores every way of reading a short run of bytes: each listed format, at each alignment.
//
// A score is the evidence, in bits, that the run is such packets and not noise. One wrong fixed bit
// rules a reading out. A reading's whole state is two bits and three bytes, which lanes.stet packs.

import ../formats { Format, PacketSize, max_packet_size, built_in }
import ./lanes { Boundary, Lane, Lanes, Tally, lane_of, row_of }
import ./plausibility { Worth, described_points, for_each_byte, worth }
import ./roster { Listed, Roster, Row }

// The longest run that can be scored.
pub const max_run = 4 * max_packet_size

// What a pause is worth to the readings in which it falls between two packets.
const pause_score = 6

// The lead that settles a question. It's more than one pause, since one can be a hiccup of the
// host.
const margin = 8

// The lead in pauses by which another reading can displace one whose fixed bits are still right.
pub const pauses_to_overrule = 3

// A reading whose first packet begins `start` bytes into the run.
pub data Reading { format: Listed, start: Int } where 0 <= start < format.size

pub type Scores {
  pub readonly size: Size = 0,

  // The readings of all the listed formats, those of the described ones, and those that aren't
  // ruled out.
  listed: Lanes,
  described: Lanes,
  alive: Lanes,
  points: Tally = Tally {},
  pauses: Tally = Tally {},

  // Whether every byte has followed a pause, and the counts of just the long ones.
  pub readonly is_slow_line: Bool = true,
  long_pauses: Tally = Tally {},

  // The lanes that were alive before the tracker's latest packet.
  were_alive: Lanes,

  // The last eight bytes, with the latest lowest. They may be from before the run. Only a described
  // format needs the eight before those.
  recent: u64 = 0,
  older: u64 = 0,
} where size <= max_run

pub fn Scores.new(roster: Roster) -> Scores {
  listed = Lanes.of_formats(roster, _ => true)
  described = Lanes.of_formats(roster, format => format is :described(_))
  Scores { listed, described, alive: listed, were_alive: listed }
}

// Begins a new run, in which every reading is possible again.
pub fn Scores.restart(edit self) {
  (@size, @alive, @points, @pauses) = (0, @listed, Tally {}, Tally {})
  (@is_slow_line, @long_pauses, @were_alive) = (true, Tally {}, @listed)
}

// Says that the tracker is done with its latest packet.
pub inline fn Scores.end_packet(edit self) { @were_alive = @alive }

// Whether the tracker's latest packet has ruled out any reading.
pub fn Scores.has_just_ruled_out(self) -> Bool { @alive != @were_alive }

pub inline fn Scores.add(edit self, byte: u8, follows_pause: Bool, roster: Roster) {
  require @size < max_run
  claim every format: Listed {
    is_inside = follows_pause and old @size % format.size != 0
    if roster.has(format) and (old self).has_exact_counts(format) {
      @has_exact_counts(format)
        and @most_inside(format) <= (old self).most_inside(format) + Int(is_inside)
    }
  }

  if follows_pause { @count_pause(roster) } else { @is_slow_line = false }
  if roster.is_default { @add_to_all_lanes(byte) } else { @add_lane_by_lane(byte, roster) }
  @recent = (@recent <<% 8) | byte
  @size += 1
}

inline fn Scores.add_to_all_lanes(edit self, byte: u8) {
  require @size < max_run

  here = boundaries[@size]
  @alive = @alive
    .difference(here.lanes.intersection(bad_as_header[byte]))
    .difference(boundaries[@size + 1].lanes.intersection(bad_as_last[byte]))
  @add_points(:mouse, 0, byte, here.ones)
  @add_points(:wheel_mouse, 1, byte, here.ones)
  @add_points(:touchpad, 2, byte, here.ones)
  @add_points(:fine_touchpad, 3, byte, here.ones)
}

// The byte is a header in one of the format's readings, and data in the rest.
inline fn Scores.add_points(edit self, format: Format, row: Row, byte: u8, headers: Tally) {
  Worth { as_header, as_data } = worth(byte, @byte_before(format.size()))
  @points.add_to_row(row, headers, marked: as_header, unmarked: as_data)
}

// This does the same for any list. Few readings are alive for long, and only those need points.
fn Scores.add_lane_by_lane(edit self, byte: u8, roster: Roster) {
  for row in roster.rows {
    format = row else break
    position = @size % format.size
    for start in 0..format.size {
      lane = lane_of(format, start)
      if not @alive.has(lane) { continue }
      offset = if start <= position { position - start } else { position - start + format.size }
      if format.allows(offset, byte) {
        @points.add(format, start, @points_at(offset, byte, roster.format(format)))
      } else {
        @alive = @alive.minus(lane)
      }
    }
  }

  @older = (@older <<% 8) | (@recent >> 56)
}

fn Scores.points_at(self, offset: Size, byte: u8, format: Format) -> Size {
  require offset < format.size()

  if format is :described(layout) {
    // A packet's bytes up to this offset, with the first lowest.
    back = 8 * (layout.size - 1)
    (now, then) = ((@recent <<% 8) | byte, (@recent >> back) | (@older <<% (64 - back)))
    unused = 8 * (7 - offset)
    return described_points(
      layout,
      offset,
      (now <<% unused).swap_bytes(),
      (then <<% unused).swap_bytes(),
    )
  }

  Worth { as_header, as_data } = worth(byte, @byte_before(format.size()))
  if offset == 0 { as_header } else { as_data }
}

// The byte that had the next one's place in the packet before.
fn Scores.byte_before(self, size: PacketSize) -> u8 { u8.wrap(@recent >> (8 * (size - 1))) }

// A pause suggests that the next byte begins a packet.
inline fn Scores.count_pause(edit self, roster: Roster) {
  claim every format: Listed {
    (before, after) = (old @pauses.words[format.row], @pauses.words[format.row])
    if roster.has(format) { has_counted(before, after, @size % format.size) }
  }

  spec before = @pauses.words
  @pauses.add_all(@boundary(roster).ones)
  prove every format: Listed {
    if roster.has(format) {
      has_counted(before[format.row], @pauses.words[format.row], @size % format.size)
    }
  } by {
    counts_one(before[format.row], @size % format.size)
  }
}

// A long pause rules out each reading that's partway through a packet.
pub fn Scores.add_long_pause(edit self, roster: Roster) {
  @alive = @alive.intersection(@boundary(roster).lanes)
  @count_pause(roster)
  @count_long_pause(roster)
}

// Says that the pause before the next byte is a long one.
pub fn Scores.begin_burst(edit self, roster: Roster) { @count_long_pause(roster) }

fn Scores.count_long_pause(edit self, roster: Roster) {
  @long_pauses.add_all(@boundary(roster).ones)
}

pub fn Scores.without_short_pauses(self) -> Scores { Scores { ..self, pauses: @long_pauses } }

inline fn Scores.boundary(self, roster: Roster) -> Boundary {
  claim result.is_at(@size, roster)

  if roster.is_default { boundaries[@size] } else { Boundary.at(@size, roster) }
}

// Whether the run shows that it begins with a packet of this format. That reading has to reach any
// `min_score`, and lead every other, with a head start over those of other formats.
//
// It also has to lead on pauses alone. Movement can look like anything, so it may cast doubt on a
// reading but never proves one.
pub fn Scores.confirms(self, format: Listed, head_start: u8, min_score: u8?) -> Bool {
  lane = lane_of(format)
  if not @alive.has(lane) { return false }

  // Pauses inside its packets count against it, even if they suit no other reading that's left,
  // since a second lost byte can rule out the true one.
  in_favor = @pauses_in_favor(format)
  if in_favor < 0 { return false }
  if min_score is some(least) and @score_of_bytes(lane) + pause_score * in_favor < least {
    return false
  }

  @others(lane).all(other => {
    lead = @lead_on_pauses(lane, other) + min(@lead_on_points(lane, other), 0)
    if row_of(other) == format.row { return lead >= margin }

    // Pauses that fall everywhere begin more packets of a short format than of a long one. So the
    // lead over another format is only as many as it has beyond those inside its own packets.
    min(lead, pause_score * in_favor) + head_start >= margin
  })
}

// How many more pauses there are between the packets of the reading that begins the run than at any
// one offset inside them.
pub fn Scores.pauses_in_favor(self, format: Listed) -> Int {
  @pauses.at(lane_of(format)) - @pauses.largest_after_first(format)
}

// Whether the pauses keep falling inside the packets of the reading that begins the run, and
// between those of another alignment.
pub fn Scores.is_out_of_step(self, format: Listed) -> Bool {
  claim if @most_inside(format) <= 2 { not result }

  if not @pauses.has_any_after_first(format) { return false }
  lane = lane_of(format)
  not @others(lane).all(other => {
    row_of(other) != format.row or @pauses.at(other) - @pauses.at(lane) < pauses_to_overrule
  })
}

// The most pauses at any one offset inside the packets of the reading that begins the run.
pub spec fn Scores.most_inside(self, format: Listed) -> Int {
  most_above_first(@pauses.words[format.row])
}

// Whether none of the format's counts of pauses is high enough to spill into the next.
pub spec fn Scores.has_exact_counts(self, format: Listed) -> Bool {
  byte_at(@pauses.words[format.row], 0) <= @size and @most_inside(format) <= @size
}

pub spec fn Scores.is_fresh(self) -> Bool { @size == 0 and @pauses.words == [0; 4] }

spec fn most_above_first(word: u64) -> Int {
  opaque

  max(
    max(max(byte_at(word, 1), byte_at(word, 2)), max(byte_at(word, 3), byte_at(word, 4))),
    max(max(byte_at(word, 5), byte_at(word, 6)), byte_at(word, 7)),
  )
}

// Whether the word's counts have grown by no more than one pause at this offset.
spec fn has_counted(before: u64, after: u64, offset: Int) -> Bool {
  if byte_at(before, 0) <= max_run and most_above_first(before) <= max_run {
    byte_at(after, 0) <= byte_at(before, 0) + 1
      and most_above_first(after) <= most_above_first(before) + Int(offset != 0)
  }
}

proof fn counts_one(word: u64, offset: Int) {
  require 0 <= offset < max_packet_size
  claim has_counted(word, word +% (u64(1) << (8 * offset)), offset)

  after = word +% (u64(1) << (8 * offset))
  if byte_at(word, offset) <= max_run {
    prove every i in 0..8 { byte_at(after, i) == byte_at(word, i) + Int(i == offset) } by bits
  }
}

spec fn byte_at(word: u64, index: Int) -> Int {
  require 0 <= index < 8

  u8.wrap(word >> (8 * index))
}

// Returns the reading that has just completed a packet and clearly leads all the others, if any.
pub fn Scores.leader(self, roster: Roster) -> Reading? {
  claim if result is some(reading) {
    roster.has(reading.format)
      and @size >= reading.format.size
      and reading.start == @size % reading.format.size
  }

  candidates = @alive.intersection(@boundary(roster).after_packet)
  lane = try candidates.first_where(it => @leads_all(it))
  format = try roster.rows[row_of(lane)]
  if @size >= format.size { Reading { format, start: @size % format.size } } else { none }
}

fn Scores.leads_all(self, lane: Lane) -> Bool {
  @others(lane).all(other => @lead_on_pauses(lane, other) + @lead_on_points(lane, other) >= margin)
}

pub fn Scores.rules_out_all(self) -> Bool { @alive.is_empty() }

// The other readings that aren't ruled out.
fn Scores.others(self, lane: Lane) -> Lanes { @alive.minus(lane) }

// A reading's score without its pauses. Each byte's points are one more than its score.
fn Scores.score_of_bytes(self, lane: Lane) -> Int { @points.at(lane) - @size }

// A described format's points only tell it from noise. They can't be set against another reading's,
// which may have more bits to score, or see perfect stillness in bytes that are really ignored.
fn Scores.lead_on_points(self, lane: Lane, other: Lane) -> Int {
  if not @described.is_empty() and (@described.has(lane) or @described.has(other)) { return 0 }
  @points.at(lane) - @points.at(other)
}

fn Scores.lead_on_pauses(self, lane: Lane, other: Lane) -> Int {
  pause_score * (@pauses.at(lane) - @pauses.at(other))
}

// The rest of this file is lookup tables for the default list, which are worked out when the
// program is built.

const default_list = Roster.of(built_in)

// The lanes of the formats in which a byte has the wrong fixed bits.
const bad_as_header =
  for_each_byte(byte => Lanes.of_formats(default_list, format => not format.is_header(byte)))

const bad_as_last =
  for_each_byte(byte => Lanes.of_formats(default_list, format => not format.is_last_byte(byte)))

const boundaries = all_boundaries(default_list)

fn all_boundaries(roster: Roster) -> [Boundary; max_run + 1] {
  var all = [Boundary {}; max_run + 1]
  for position in 0..=max_run { all[position] = Boundary.at(position, roster) }
  all
}
