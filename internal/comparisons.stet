// What the scores show: whether a reading is confirmed or out of step, and which one leads.

part of scores

// What a pause is worth to the readings in which it falls between two packets.
const pause_score = 6

// The lead that settles a question. It's more than one pause, since one can be a hiccup of the
// host.
const margin = 8

// The lead in pauses by which another reading can displace one whose fixed bits are still right.
pub const pauses_to_overrule = 3

// A reading whose first packet begins `start` bytes into the run.
pub data Reading { format: Listed, start: Int } where 0 <= start < format.size

// Whether the run shows that it begins with a packet of this format. That reading has to reach any
// `min_score`, and lead every other, with a head start over those of other formats.
//
// It also has to lead on pauses alone. Movement can look like anything, so it may cast doubt on a
// reading but never proves one.
pub fn Scores.confirms(self, format: Listed, head_start: u8, min_score: u8?) -> Bool {
  lane = lane_of(format)
  if not @alive.has(lane) { return false }

  // Pauses inside its packets count against it, even if they suit no other reading that's left,
  // since a second lost byte can rule out the true one.
  in_favor = @pauses_in_favor(format)
  if in_favor < 0 { return false }
  if min_score is some(least) and @score_of_bytes(lane) + pause_score * in_favor < least {
    return false
  }

  @others(lane).all(other => {
    lead = @lead_on_pauses(lane, other) + min(@lead_on_points(lane, other), 0)
    if row_of(other) == format.row { return lead >= margin }

    // Pauses that fall everywhere begin more packets of a short format than of a long one. So the
    // lead over another format is only as many as it has beyond those inside its own packets.
    min(lead, pause_score * in_favor) + head_start >= margin
  })
}

// How many more pauses there are between the packets of the reading that begins the run than at any
// one offset inside them.
pub fn Scores.pauses_in_favor(self, format: Listed) -> Int {
  @pauses.at(lane_of(format)) - @pauses.largest_after_first(format)
}

// Whether the pauses keep falling inside the packets of the reading that begins the run, and
// between those of another alignment.
pub fn Scores.is_out_of_step(self, format: Listed) -> Bool {
  claim if @most_inside(format) <= 2 { not result }

  if not @pauses.has_any_after_first(format) { return false }
  lane = lane_of(format)
  not @others(lane).all(other => {
    row_of(other) != format.row or @pauses.at(other) - @pauses.at(lane) < pauses_to_overrule
  })
}

// Returns the reading that has just completed a packet and clearly leads all the others, if any.
pub fn Scores.leader(self, roster: Roster) -> Reading? {
  claim if result is some(reading) {
    roster.has(reading.format)
      and @size >= reading.format.size
      and reading.start == @size % reading.format.size
  }

  candidates = @alive.intersection(@boundary(roster).after_packet)
  lane = try candidates.first_where(it => @leads_all(it))

  // Every candidate is listed and has had a whole packet. Asking again is what proves the claim.
  format = try roster.rows[row_of(lane)]
  if @size >= format.size { Reading { format, start: @size % format.size } } else { none }
}

fn Scores.leads_all(self, lane: Lane) -> Bool {
  @others(lane).all(other => @lead_on_pauses(lane, other) + @lead_on_points(lane, other) >= margin)
}

pub fn Scores.rules_out_all(self) -> Bool { @alive.is_empty() }

// Whether the tracker's latest packet has ruled out any reading.
pub fn Scores.has_just_ruled_out(self) -> Bool { @alive != @were_alive }

// The other readings that aren't ruled out.
fn Scores.others(self, lane: Lane) -> Lanes { @alive.minus(lane) }

// A reading's score without its pauses. Each byte's points are one more than its score.
fn Scores.score_of_bytes(self, lane: Lane) -> Int { @points.at(lane) - @size }

// A described format's points only tell it from noise. They can't be set against another reading's,
// which may have more bits to score, or see perfect stillness in bytes that are really ignored.
fn Scores.lead_on_points(self, lane: Lane, other: Lane) -> Int {
  if not @described.is_empty() and (@described.has(lane) or @described.has(other)) { return 0 }
  @points.at(lane) - @points.at(other)
}

fn Scores.lead_on_pauses(self, lane: Lane, other: Lane) -> Int {
  pause_score * (@pauses.at(lane) - @pauses.at(other))
}
