// Scores every way of reading a short run of bytes: each format, at each alignment.
//
// A score is the evidence, in bits, that the run is such packets and not noise. One wrong fixed bit
// rules a reading out. A byte is a header in just one reading of each format, and data in the rest,
// so the score for data is kept once for each format, and a byte updates only four readings.

import ../formats { Format, max_packet_size }

// The longest run that can be scored.
pub const max_run = 4 * max_packet_size

// What a pause is worth to the readings in which it falls between two packets.
const pause_score = 6

// The lead that settles a question. It's more than one pause, since one can be a hiccup of the
// host.
const margin = 8

// The lead in pauses by which another alignment can displace one whose fixed bits are still right.
const pauses_to_overrule = 3

// A reading whose first packet begins `start` bytes into the run.
pub data Reading { format: Format, start: Int } where 0 <= start < format.size

// A reading's place in the arrays. Each format has a row of eight, of which it uses the first few.
type Lane = Int where 0 <= it < lane_count

const row_size = 8
const lane_count = 4 * row_size
const all_lanes = u32(Format.all.sum(format => row_of(format)))

pub type Scores {
  pub readonly size: Size = 0,

  // A bit for each reading that isn't ruled out.
  alive: u32 = all_lanes,
  pauses: [u8; lane_count] = [0; lane_count],

  // A format's score if every byte were data, and what each reading's headers add to that.
  as_data: [i16; 4] = [0; 4],
  as_headers: [i16; lane_count] = [0; lane_count],

  // The last eight bytes, with the latest lowest. They may be from before the run.
  recent: u64 = 0,
} where size <= max_run

pub fn Scores.new() -> Scores { Scores {} }

// Begins a new run, in which every reading is possible again.
pub fn Scores.restart(edit self) { self = Scores { recent: @recent } }

pub fn Scores.add(edit self, byte: u8, follows_pause: Bool) {
  require @size < max_run

  if follows_pause { @count_pause() }
  @score_as(:mouse, byte)
  @score_as(:wheel_mouse, byte)
  @score_as(:touchpad, byte)
  @score_as(:fine_touchpad, byte)
  @recent = (@recent <<% 8) | byte
  @size += 1
}

inline fn Scores.score_as(edit self, format: Format, byte: u8) {
  begins = lane_at(format, @size)
  ends = lane_at(format, @size + 1)
  @alive &= ~(u32(not format.is_header(byte)) << begins)
  @alive &= ~(u32(not format.is_last_byte(byte)) << ends)

  // This is the same field of the packet before.
  earlier = u8.wrap(@recent >> (8 * (format.size - 1)))
  as_data = max(speed_scores[byte], change_scores[byte -% earlier])
  as_header: i8 = if byte == earlier { 7 } else { 2 }  // Buttons seldom change.
  @as_data[Int(format)] += as_data
  @as_headers[begins] += i16(as_header) - as_data
}

// A hand moves slowly, or else at about the speed that it had a packet ago.
table score_for_speed(speed: u8) -> i8 {
  0      => 5
  1..=3  => 2
  4..=15 => 0
  else   => -1
}

table score_for_change(change: u8) -> i8 {
  0     => 5
  1..=3 => 3
  4..=8 => 2
  else  => -1
}

const speed_scores = for_signed_bytes(speed => score_for_speed(speed))
const change_scores = for_signed_bytes(change => score_for_change(change))

fn for_signed_bytes(score_for_magnitude: fn(u8) -> i8) -> [i8; 256] {
  var scores = [i8(0); 256]
  for byte in 0..256 {
    scores[byte] = score_for_magnitude(u8(min(byte, 256 - byte)))
  }

  scores
}

// A pause suggests that the next byte begins a packet.
fn Scores.count_pause(edit self) {
  for format in Format.all { @pauses[lane_at(format, @size)] += 1 }
}

// A long pause rules out each reading that's partway through a packet.
pub fn Scores.add_long_pause(edit self) {
  var between_packets = u32(0)
  for format in Format.all { between_packets |= u32(1) << lane_at(format, @size) }
  @alive &= between_packets
  @count_pause()
}

// Whether the run shows that it begins with a packet of this format. That reading has to score at
// least `min_score`, and lead every other, with a head start over those of other formats.
//
// It also has to lead on pauses alone. Movement can be chosen to look like anything, so it may cast
// doubt on a reading but never proves one.
pub fn Scores.confirms(self, format: Format, head_start: Int, min_score: Int) -> Bool {
  lane = lane_at(format, 0)
  if not @is_alive(lane) { return false }

  // Pauses inside its packets count against it, even if they suit no rival that's left, since a
  // second lost byte can rule out the true reading. If every byte has a pause, none counts for it.
  var inside = u8(0)
  for offset in 1..row_size { inside = max(inside, @pauses[lane + offset]) }
  if inside > @pauses[lane] or @score(lane) - pause_score * Int(inside) < min_score { return false }

  @all_rivals(lane, rival => {
    lead = min(@score(lane) - @score(rival), pause_score * (Int(@pauses[lane]) - @pauses[rival]))
    lead + (if rival / row_size == Int(format) { 0 } else { head_start }) >= margin
  })
}

// Whether the pauses keep falling inside the packets of the reading that begins the run, and
// between those of another alignment.
pub fn Scores.is_out_of_step(self, format: Format) -> Bool {
  lane = lane_at(format, 0)
  not @all_rivals(lane, rival => {
    rival / row_size != Int(format) or Int(@pauses[rival]) - @pauses[lane] < pauses_to_overrule
  })
}

// Returns the reading that has just completed a packet and clearly leads all the others, if any.
pub fn Scores.leader(self) -> Reading? {
  for format in Format.all {
    lane = lane_at(format, @size)
    if @size < format.size or not @is_alive(lane) { continue }
    if @all_rivals(lane, rival => @score(lane) - @score(rival) >= margin) {
      return Reading { format, start: @size % format.size }
    }
  }

  none
}

pub fn Scores.rules_out_all(self) -> Bool { @alive == 0 }

fn Scores.is_alive(self, lane: Lane) -> Bool { ((@alive >> lane) & 1) == 1 }

fn Scores.score(self, lane: Lane) -> Int {
  Int(@as_data[lane / row_size]) + @as_headers[lane] + pause_score * Int(@pauses[lane])
}

// Whether the test holds for every other reading that isn't ruled out.
fn Scores.all_rivals(self, lane: Lane, test: fn(Lane) -> Bool) -> Bool {
  var rivals = @alive & ~(u32(1) << lane)
  while rivals != 0 {
    decreases rivals

    if not test(rivals.trailing_zeros()) { return false }
    rivals &= rivals - 1
  }

  true
}

// The reading of this format in which a packet begins at this position of the run.
inline fn lane_at(format: Format, position: Size) -> Lane {
  row_size * Int(format) + position % format.size
}

fn row_of(format: Format) -> u32 { ((u32(1) << format.size) - 1) << (row_size * Int(format)) }
