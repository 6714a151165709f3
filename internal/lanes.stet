// The packed arithmetic of the scores. Each reading has a lane, which is a bit in a set of lanes
// and a byte in a tally. One format's readings are a row of lanes, whose bytes share a word, so
// that a single addition updates them all.

import ../formats { Format }
import ./roster { Listed, Roster, Row, max_formats }

const row_size = 8

pub type Lane = Int where 0 <= it < row_size * max_formats

// The lane of the reading whose first packet begins `start` bytes into the run.
pub fn lane_of(format: Listed, start: Size = 0) -> Lane {
  require start < format.size

  row_size * format.row + start
}

pub fn row_of(lane: Lane) -> Row { lane / row_size }

// A set of lanes. `Lanes {}` is the empty one.
pub data Lanes { bits: u32 = 0 }

// The lanes of every reading of the listed formats that are chosen.
pub fn Lanes.of_formats(roster: Roster, is_chosen: fn(Format) -> Bool) -> Lanes {
  var bits = u32(0)
  for row in roster.rows {
    format = row else continue
    if is_chosen(roster.format(format)) { bits |= ((u32(1) << format.size) - 1) << lane_of(format) }
  }

  Lanes { bits }
}

pub fn Lanes.is_empty(self) -> Bool { @bits == 0 }

pub fn Lanes.has(self, lane: Lane) -> Bool { ((@bits >> lane) & 1) == 1 }

pub fn Lanes.plus(self, lane: Lane) -> Lanes { Lanes { bits: @bits | (u32(1) << lane) } }

pub fn Lanes.minus(self, lane: Lane) -> Lanes { Lanes { bits: @bits & ~(u32(1) << lane) } }

pub fn Lanes.intersection(self, other: Lanes) -> Lanes { Lanes { bits: @bits & other.bits } }

pub fn Lanes.difference(self, other: Lanes) -> Lanes { Lanes { bits: @bits & ~other.bits } }

pub fn Lanes.first_where(self, test: fn(Lane) -> Bool) -> Lane? {
  var rest = @bits
  while rest != 0 {
    // This shows that there are at most 32 passes.
    decreases rest.count_ones()

    lane = rest.trailing_zeros()
    if test(lane) { return lane }
    rest &= rest - 1
  }

  none
}

pub fn Lanes.all(self, test: fn(Lane) -> Bool) -> Bool {
  @first_where(lane => not test(lane)) is none
}

// A count for each lane. No run is long enough to fill a byte, so the arithmetic on these words
// needs no test for overflow.
pub data Tally { words: [u64; max_formats] = [0; max_formats] }

const one_in_each_byte: u64 = 0x0101_0101_0101_0101

pub fn Tally.at(self, lane: Lane) -> Int {
  u8.wrap(@words[row_of(lane)] >> (8 * (lane % row_size)))
}

pub inline fn Tally.add(edit self, format: Listed, start: Size, count: Size) {
  require start < format.size

  @words[format.row] +%= u64(count) <<% (8 * start)
}

pub inline fn Tally.add_all(edit self, other: Tally) {
  for row, word in other.words { @words[row] +%= word }
}

// Adds `marked` to the row's lanes that have a one in `marks`, and `unmarked` to the rest.
pub inline fn Tally.add_to_row(edit self, row: Row, marks: Tally, marked: u8, unmarked: u8) {
  @words[row] +%= (one_in_each_byte *% unmarked) +% (marks.words[row] *% (u64(marked) -% unmarked))
}

// The largest count in the format's row, apart from its first lane.
pub fn Tally.largest_after_first(self, format: Listed) -> Int {
  var largest = u8(0), rest = @words[format.row] >> 8
  while rest != 0 {
    // This shows that there are at most 64 passes.
    decreases 64 - rest.leading_zeros()

    largest = max(largest, u8.wrap(rest))
    rest >>= 8
  }

  largest
}

pub fn Tally.has_any_after_first(self, format: Listed) -> Bool { (@words[format.row] >> 8) != 0 }

// The readings in which a packet begins at some position of the run, as a set and as a one in each
// of their lanes, and those of them that have had a whole packet by then.
pub data Boundary {
  lanes: Lanes = Lanes {},
  ones: Tally = Tally {},
  after_packet: Lanes = Lanes {},
}

pub fn Boundary.at(position: Size, roster: Roster) -> Boundary {
  claim result.is_at(position, roster)

  var boundary = Boundary {}
  for row in roster.rows {
    format = row else continue
    start = position % format.size
    lane = lane_of(format, start)
    boundary.lanes = boundary.lanes.plus(lane)
    if position >= format.size { boundary.after_packet = boundary.after_packet.plus(lane) }
    boundary.ones.words[format.row] = u64(1) << (8 * start)
  }

  boundary
}

pub spec fn Boundary.is_at(self, position: Size, roster: Roster) -> Bool {
  every format: Listed {
    if roster.has(format) {
      @ones.words[format.row] == u64(1) << (8 * (position % format.size))
    }
  }
}
