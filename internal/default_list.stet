// The fast way to score a byte for the default list, which updates all the lanes at once. Its
// tables are worked out when the program is built.

part of scores

const default_list = Roster.of(built_in)

// The lanes of the formats in which a byte has the wrong fixed bits.
const bad_as_header =
  for_each_byte(byte => Lanes.of_formats(default_list, format => not format.is_header(byte)))

const bad_as_last =
  for_each_byte(byte => Lanes.of_formats(default_list, format => not format.is_last_byte(byte)))

const boundaries = all_boundaries(default_list)

fn all_boundaries(roster: Roster) -> [Boundary; max_run + 1] {
  var all = [Boundary {}; max_run + 1]
  for position in 0..=max_run { all[position] = Boundary.at(position, roster) }
  all
}

inline fn Scores.add_to_all_lanes(edit self, byte: u8) {
  require @size < max_run

  here = boundaries[@size]
  @alive = @alive
    .difference(here.lanes.intersection(bad_as_header[byte]))
    .difference(boundaries[@size + 1].lanes.intersection(bad_as_last[byte]))
  @add_points(:mouse, 0, byte, here.ones)
  @add_points(:wheel_mouse, 1, byte, here.ones)
  @add_points(:touchpad, 2, byte, here.ones)
  @add_points(:fine_touchpad, 3, byte, here.ones)
}

// The byte is a header in one of the format's readings, and data in the rest.
inline fn Scores.add_points(edit self, format: Format, row: Row, byte: u8, headers: Tally) {
  Worth { as_header, as_data } = worth(byte, @byte_before(format.size()))
  @points.add_to_row(row, headers, marked: as_header, unmarked: as_data)
}
