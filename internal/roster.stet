// The formats that a decoder's device can send. No other is ever a possible reading.

import ../formats { FixedBits, Format, PacketSize, built_in }

pub const max_formats = 4

// A format's position in the list, and its row of the scores.
pub type Row = Int where 0 <= it < max_formats

// All that it takes to find a listed format's packets, which is cheap to copy and to compare.
pub data Listed { row: Row, size: PacketSize, fixed_bits: FixedBits }

pub fn Listed.allows(self, offset: Int, byte: u8) -> Bool { @fixed_bits.allows(offset, byte) }

pub fn Listed.is_header(self, byte: u8) -> Bool { @allows(0, byte) }

// Why a decoder can't be made for a list of formats.
pub type BadList =
  | empty
  | too_long(Size)
  | same_name(Format)
  | same_header(Format, Format, u8)
  | not_listed(Format)  // This was the expected format.

BadList is Shown {
  fn text(self) -> Text {
    match self {
      :empty => "no format is listed"
      :too_long(count) => "{count} formats are listed, and the limit is {max_formats}"
      :same_name(format) => "two of the listed formats are named {format}"
      :same_header(one, other, byte) => "{one} and {other} can both begin with {byte.hex(2)}"
      :not_listed(format) => "{format} is expected, but isn't listed"
    }
  }
}

pub type Roster {
  pub readonly rows: [Listed?; max_formats] = [none; max_formats],
  formats: [Format; max_formats] = built_in,

  // Whether these are the built-in formats in their own order, for which there's a faster way to
  // score.
  pub readonly is_default: Bool,
}

pub fn Roster.of(formats: [Format]) -> Roster fails BadList {
  if formats.is_empty() { fail :empty }
  if formats.size > max_formats { fail :too_long(formats.size) }
  for index, format in formats {
    for earlier in formats[..index] {
      if earlier.name() == format.name() { fail :same_name(format) }
      if shared_header(earlier, format) is some(byte) { fail :same_header(earlier, format, byte) }
    }
  }

  var roster = Roster { is_default: formats == built_in }
  for row, format in formats {
    roster.rows[row] = Listed { row, size: format.size(), fixed_bits: format.fixed_bits() }
    roster.formats[row] = format
  }

  roster
}

fn shared_header(one: Format, other: Format) -> u8? {
  byte = one.header_bits() | other.header_bits()
  if one.is_header(byte) and other.is_header(byte) { byte } else { none }
}

pub fn Roster.find(self, format: Format) -> Listed? {
  for row, listed in @rows {
    if listed is not none and @formats[row] == format { return listed }
  }

  none
}

pub fn Roster.format(self, listed: Listed) -> read Format { @formats[listed.row] }

// No byte is a header in two listed formats, so one that's known to begin a packet tells its
// format.
pub fn Roster.with_header(self, byte: u8) -> Listed? {
  for row in @rows {
    if row is some(format) and format.is_header(byte) { return format }
  }

  none
}
