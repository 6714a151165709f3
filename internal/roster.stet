// The formats that a decoder's device can send. No other is ever a possible reading.

import ../formats { FixedBits, Format, PacketSize, built_in }

pub const max_formats = 4

// A format's position in the list, and its row of the scores.
pub type Row = Int where 0 <= it < max_formats

// All that it takes to find a listed format's packets, which is cheap to copy and to compare.
pub data Listed { row: Row, size: PacketSize, fixed_bits: FixedBits }

fn Listed.of(row: Row, format: Format) -> Listed {
  Listed { row, size: format.size(), fixed_bits: format.fixed_bits() }
}

pub fn Listed.allows(self, offset: Int, byte: u8) -> Bool { @fixed_bits.allows(offset, byte) }

pub fn Listed.is_header(self, byte: u8) -> Bool { @allows(0, byte) }

// Why a decoder can't be made for a list of formats.
pub type BadList =
  | empty
  | too_long(Size)
  | same_name(Format)
  | same_header(Format, Format, u8)
  | not_listed(Format)  // This was the expected format.

BadList is Shown {
  fn text(self) -> Text {
    match self {
      :empty => "no format is listed"
      :too_long(count) => "{count} formats are listed, and the limit is {max_formats}"
      :same_name(format) => "two of the listed formats are named {format}"
      :same_header(one, other, byte) => "{one} and {other} can both begin with {byte.hex(2)}"
      :not_listed(format) => "{format} is expected, but isn't listed"
    }
  }
}

pub type Roster {
  pub readonly rows: [Listed?; max_formats],
  formats: [Format; max_formats],

  // Whether these are the built-in formats in their own order, for which there's a faster way to
  // score.
  pub readonly is_default: Bool,
}
  claim every row in 0..max_formats {
    @rows[row] is none or @rows[row] == Listed.of(row, @formats[row])
  }
  claim if @is_default {
    every row in 0..max_formats { @rows[row] is not none and @formats[row] == built_in[row] }
  }
  claim every j in 0..max_formats {
    every i in 0..j {
      @rows[i] is none
        or @rows[j] is none
        or (@formats[i] != @formats[j] and not could_begin_alike(@formats[i], @formats[j]))
    }
  }

pub fn Roster.of(formats: [Format]) -> Roster fails BadList {
  claim succeeds == is_valid_list(formats)
  claim if succeeds {
    every format: Format { result.lists(format) == formats.has(format) }
  }

  if formats.is_empty() { fail :empty }
  if formats.size > max_formats { fail :too_long(formats.size) }
  for index, format in formats {
    for earlier in formats[..index] {
      if earlier.name() == format.name() { fail :same_name(format) }
      if shared_header(earlier, format) is some(byte) { fail :same_header(earlier, format, byte) }
    }
  }

  var rows: [Listed?; max_formats] = [none; max_formats], by_row = built_in
  for row, format in formats {
    rows[row] = Listed.of(row, format)
    by_row[row] = format
  }

  Roster { rows, formats: by_row, is_default: formats == built_in }
}

fn shared_header(one: Format, other: Format) -> u8? {
  claim (result is not none) == could_begin_alike(one, other)

  byte = one.header_bits() | other.header_bits()
  if one.is_header(byte) and other.is_header(byte) { byte } else { none }
}

pub fn Roster.find(self, format: Format) -> Listed? {
  claim (result is not none) == @lists(format)
  claim every listed: Listed {
    (@has(listed) and @format(listed) == format) == (result == listed)
  }

  for row, listed in @rows {
    if listed is not none and @formats[row] == format { return listed }
  }

  none
}

pub fn Roster.format(self, listed: Listed) -> read Format {
  claim if @has(listed) {
    @lists(result) and result.size() == listed.size and result.fixed_bits() == listed.fixed_bits
  }

  @formats[listed.row]
}

// No byte is a header in two listed formats, so one that's known to begin a packet tells its
// format.
pub fn Roster.with_header(self, byte: u8) -> Listed? {
  claim every format: Listed {
    (@has(format) and format.is_header(byte)) == (result == format)
  }

  for row in @rows {
    if row is some(format) and format.is_header(byte) { return format }
  }

  none
}

// The claims here and elsewhere are written in terms of these, which are never compiled.

pub spec fn Roster.has(self, format: Listed) -> Bool { @rows[format.row] == format }

pub spec fn Roster.lists(self, format: Format) -> Bool {
  any row in 0..max_formats { @rows[row] is not none and @formats[row] == format }
}

spec fn could_begin_alike(one: Format, other: Format) -> Bool {
  any byte: u8 { one.is_header(byte) and other.is_header(byte) }
}

pub spec fn is_valid_list(formats: [Format]) -> Bool {
  1 <= formats.size <= 4 and every j in 0..formats.size {
    every i in 0..j {
      formats[i].name() != formats[j].name() and not could_begin_alike(formats[i], formats[j])
    }
  }
}
