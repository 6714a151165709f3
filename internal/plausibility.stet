// How much a byte looks like a hand's doing, and not like noise.

import ../formats { Field, Layout, union }

// A byte's score, plus one so that it's never negative.
pub type Points = u8 where it <= 8

// A byte of a built-in format is a header in one of its readings, and data in the rest.
pub data Worth { as_header: Points, as_data: Points }

// `earlier` is the same byte of the packet before.
pub fn worth(byte: u8, earlier: u8) -> Worth { worths[speed_points[byte]][byte -% earlier] }

// A described format's numbers and buttons may be spread over several bytes, so each is scored with
// its last. The two words are this packet and the one before, up to that offset.
//
// A described copy of a built-in mouse gets just the points above. No field scores more than its
// number of bits, and ignored bits score nothing, or noise could pass for packets.
pub fn described_points(layout: Layout, offset: Int, packet: u64, earlier: u64) -> Int {
  require 0 <= offset < layout.size

  var score = Int(u8.wrap(layout.fixed >> (8 * offset)).count_ones())
  buttons = union(layout.buttons)
  if ends_at(buttons, offset) {
    is_steady = ((packet ^ earlier) & (buttons | layout.fixed)) == 0
    score += if is_steady { max(Int(buttons.count_ones()) - 1, 1) } else { -1 }
  }

  score += number_score(layout.dx, offset, packet, earlier)
  score += number_score(layout.dy, offset, packet, earlier)
  score += number_score(layout.scroll, offset, packet, earlier)
  max(score + 1, 0)
}

fn ends_at(mask: u64, offset: Int) -> Bool {
  require 0 <= offset < 8

  1 <= mask >> (8 * offset) <= 0xff
}

fn number_score(field: Field, offset: Int, packet: u64, earlier: u64) -> Int {
  require 0 <= offset < 8
  claim -1 <= result <= 5

  if not ends_at(field.mask, offset) { return 0 }
  (value, width) = (Int(field.read(packet)), field.width())
  (speed, difference) = (value.abs(), (value - field.read(earlier)).abs())
  change = min(difference, (1 << width) - difference)

  // Each bit that a number is short of a byte doubles the chance that noise makes it small.
  score = Int(max(points_for_speed(speed), points_for_change(change))) - 1 - max(8 - width, 0)

  // A hand that's still or steady has to count for something, or the format could never be
  // confirmed.
  max(score, if speed == 0 or change == 0 { 1 } else { -1 })
}

// A hand moves slowly, or else at about the speed that it had a packet ago.
table points_for_speed(speed: Int) -> Points {
  0      => 6
  1..=3  => 3
  4..=15 => 1
  else   => 0
}

table points_for_change(change: Int) -> Points {
  0     => 6
  1..=3 => 4
  4..=8 => 3
  else  => 0
}

const speed_points = for_each_byte(byte => points_for_speed(magnitude(byte)))

// A byte's worth, by its points for speed and then by its change.
const worths = all_worths()

fn all_worths() -> [[Worth; 256]; 9] {
  var all = [[Worth { as_header: 0, as_data: 0 }; 256]; 9]
  for for_speed in u8(0)..=8 {
    all[for_speed] = for_each_byte(change => Worth {
      as_header: if change == 0 { 8 } else { 3 },  // Buttons seldom change.
      as_data: max(for_speed, points_for_change(magnitude(change))),
    })
  }

  all
}

pub fn for_each_byte<T: Plain>(value: fn(u8) -> T) -> [T; 256] {
  var values = [value(0); 256]
  for byte in 1..256 { values[byte] = value(u8(byte)) }
  values
}

fn magnitude(byte: u8) -> u8 { min(byte, 0 -% byte) }
