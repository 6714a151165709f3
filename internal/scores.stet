// Scores every way of reading a short run of bytes: each listed format, at each alignment.
//
// A score is the evidence, in bits, that the run is such packets and not noise. One wrong fixed bit
// rules a reading out. A reading's whole state is two bits and three bytes, which lanes.stet packs.
//
// This file keeps the scores, and comparisons.stet says what they show.

part comparisons, default_list, pause_counts

import ../formats { Format, PacketSize, max_packet_size, built_in }
import ./lanes { Boundary, Lane, Lanes, Tally, lane_of, row_of }
import ./plausibility { Worth, described_points, for_each_byte, worth }
import ./roster { Listed, Roster, Row }

// The longest run that can be scored.
pub const max_run = 4 * max_packet_size

pub type Scores {
  pub readonly size: Size = 0,

  // The readings of all the listed formats, those of the described ones, and those that aren't
  // ruled out.
  listed: Lanes,
  described: Lanes,
  alive: Lanes,
  points: Tally = Tally {},
  pauses: Tally = Tally {},

  // Whether every byte has followed a pause, and the counts of just the long ones.
  pub readonly is_slow_line: Bool = true,
  long_pauses: Tally = Tally {},

  // The lanes that were alive before the tracker's latest packet.
  were_alive: Lanes,

  // The last eight bytes, with the latest lowest. They may be from before the run. Only a described
  // format needs the eight before those.
  recent: u64 = 0,
  older: u64 = 0,
} where size <= max_run

pub fn Scores.new(roster: Roster) -> Scores {
  listed = Lanes.of_formats(roster, _ => true)
  described = Lanes.of_formats(roster, format => format is :described(_))
  Scores { listed, described, alive: listed, were_alive: listed }
}

// Begins a new run, in which every reading is possible again.
pub fn Scores.restart(edit self) {
  (@size, @alive, @points, @pauses) = (0, @listed, Tally {}, Tally {})
  (@is_slow_line, @long_pauses, @were_alive) = (true, Tally {}, @listed)
}

// Says that the tracker is done with its latest packet.
pub inline fn Scores.end_packet(edit self) { @were_alive = @alive }

pub inline fn Scores.add(edit self, byte: u8, follows_pause: Bool, roster: Roster) {
  require @size < max_run
  claim every format: Listed {
    is_inside = follows_pause and old @size % format.size != 0
    if roster.has(format) and (old self).has_exact_counts(format) {
      @has_exact_counts(format)
        and @most_inside(format) <= (old self).most_inside(format) + Int(is_inside)
    }
  }

  if follows_pause { @count_pause(roster) } else { @is_slow_line = false }
  if roster.is_default { @add_to_all_lanes(byte) } else { @add_lane_by_lane(byte, roster) }
  @recent = (@recent <<% 8) | byte
  @size += 1
}

// Scores a byte for any list. Few readings are alive for long, and only those need points.
fn Scores.add_lane_by_lane(edit self, byte: u8, roster: Roster) {
  for row in roster.rows {
    format = row else break
    position = @size % format.size
    for start in 0..format.size {
      lane = lane_of(format, start)
      if not @alive.has(lane) { continue }
      offset = if start <= position { position - start } else { position - start + format.size }
      if format.allows(offset, byte) {
        @points.add(format, start, @points_at(offset, byte, roster.format(format)))
      } else {
        @alive = @alive.minus(lane)
      }
    }
  }

  @older = (@older <<% 8) | (@recent >> 56)
}

fn Scores.points_at(self, offset: Size, byte: u8, format: Format) -> Size {
  require offset < format.size()

  if format is :described(layout) {
    // A packet's bytes up to this offset, with the first lowest.
    back = 8 * (layout.size - 1)
    (now, then) = ((@recent <<% 8) | byte, (@recent >> back) | (@older <<% (64 - back)))
    unused = 8 * (7 - offset)
    return described_points(
      layout,
      offset,
      (now <<% unused).swap_bytes(),
      (then <<% unused).swap_bytes(),
    )
  }

  Worth { as_header, as_data } = worth(byte, @byte_before(format.size()))
  if offset == 0 { as_header } else { as_data }
}

// The byte that had the next one's place in the packet before.
fn Scores.byte_before(self, size: PacketSize) -> u8 { u8.wrap(@recent >> (8 * (size - 1))) }

// A pause suggests that the next byte begins a packet.
inline fn Scores.count_pause(edit self, roster: Roster) {
  claim every format: Listed {
    (before, after) = (old @pauses.words[format.row], @pauses.words[format.row])
    if roster.has(format) { has_counted(before, after, @size % format.size) }
  }

  spec before = @pauses.words
  @pauses.add_all(@boundary(roster).ones)
  prove every format: Listed {
    if roster.has(format) {
      has_counted(before[format.row], @pauses.words[format.row], @size % format.size)
    }
  } by {
    counts_one(before[format.row], @size % format.size)
  }
}

// A long pause rules out each reading that's partway through a packet.
pub fn Scores.add_long_pause(edit self, roster: Roster) {
  @alive = @alive.intersection(@boundary(roster).lanes)
  @count_pause(roster)
  @count_long_pause(roster)
}

// Says that the pause before the next byte is a long one.
pub fn Scores.begin_burst(edit self, roster: Roster) { @count_long_pause(roster) }

fn Scores.count_long_pause(edit self, roster: Roster) {
  @long_pauses.add_all(@boundary(roster).ones)
}

pub fn Scores.without_short_pauses(self) -> Scores { Scores { ..self, pauses: @long_pauses } }

inline fn Scores.boundary(self, roster: Roster) -> Boundary {
  claim result.is_at(@size, roster)

  if roster.is_default { boundaries[@size] } else { Boundary.at(@size, roster) }
}
