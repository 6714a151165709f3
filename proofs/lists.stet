// Lemmas about how a decoder tells its listed formats apart.

part of proved

proof fn header_tells_format(roster: Roster, format: Format, byte: u8) {
  require roster.lists(format)
  claim if format.is_header(byte) or byte == format.header_bits() {
    roster.with_header(byte) == roster.find(format)
  }

  prove format.is_header(format.header_bits())
}

proof fn rows_tell_formats(roster: Roster, one: Format, other: Format?) {
  require roster.lists(one)
  claim roster.find(one) is not none
  claim if other is some(format) { (roster.find(one) == roster.find(format)) == (one == format) }
}
