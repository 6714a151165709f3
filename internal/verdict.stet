// The rules of a trial: what a reading has to show, and what becomes of it. Nothing here changes
// the tracker, which carries out each verdict.

part of tracker

// How far a reading is trusted. That sets its head start over other formats, its least score, and
// whether convincing fits waive that score before the trial is over.
table Trust | head_start: u8 | min_score: u8 | is_waived_early: Bool {
  // A search or the rival found it. Nothing of it is reported unless it wins its first trial, or
  // the pauses bear it out.
  guessed   | 0              | 16            | true

  // It began after a long pause, in a format that the device wasn't using. Or it's a guess that
  // only the pauses bear out.
  new       | 0              | 16            | true

  // It began after a long pause, in the format that the device was using.
  familiar  | 16             | 16            | true

  // It has won a trial, or was familiar and lasted through one. An early waiver would let more
  // pairs of lost bytes click.
  settled   | 16             | 4             | false
}

// A trial is over once it has no room for another packet, or has met a long pause.
type Stage = under_way | over

// All that a reading has to show in the scores, and which pauses count there.
data Demand { head_start: u8, min_score: u8?, counts_short_pauses: Bool }

type Verdict =
  // The trial goes on.
  | pending

  // The decoder is sure of the reading.
  | win

  // It will be once one more packet has fit, or a long pause has come.
  | provisional_win

  // The trial is over, and the stream may well be clean. So the movement is reported in doubt, and
  // the reading goes on with this trust.
  | doubt(Trust)

  // The reading is still a guess, and has another trial without the packets that are due.
  | retrial

  // The reading is given up.
  | loss

// A described format may have too few bits ever to reach a least score while it moves briskly. It
// needs none once this many packets in a row have fit. That's 36 fixed bits or more, which noise
// has right about once in 70 GB.
const convincing_fits = 12

// A byte that's lost in this many packets before a change of format may be misread.
const misread_before_change = 3

fn Tracker.verdict_after_packet(self, track: Track) -> Verdict {
  proved require @waiting <= max_held
  claim Scores.confirms.calls.size <= 1
  claim Scores.is_out_of_step.calls.size <= 1
  claim (result is :win | :provisional_win) == @meets(track.format, @demand(track, @stage()))

  // Only a guess, or a reading with more hiccups than a clean stream has, ever loses its packets.
  claim if result is :retrial { track.trust is :guessed }
  claim if result is :loss {
    track.trust is :guessed or @scores.most_inside(track.format) > 2
  }

  if @meets(track.format, @demand(track, @stage())) {
    return if @needs_one_more_packet(track) { :provisional_win } else { :win }
  }

  if @scores.is_out_of_step(track.format) { return :loss }
  if @stage() is :under_way { return :pending }
  match track.trust {
    // Odd movement can keep a right guess from ever winning, and it mustn't stop the pointer.
    :guessed if @rival.winner() == track.format => :doubt(:new)
    :guessed => if @may_yet_convince(track) { :retrial } else { :loss }
    :new => :doubt(:new)
    :familiar | :settled => :doubt(:settled)
  }
}

fn Tracker.verdict_at_long_pause(self, track: Track) -> Verdict {
  claim Scores.confirms.calls.size <= 1
  claim (result is :win) == @meets(track.format, @demand(track, :over))

  // A long pause leaves nothing to wait for.
  claim result is not :pending | :provisional_win

  if @meets(track.format, @demand(track, :over)) { return :win }
  match track.trust {
    // A guess's packets are dropped, but they still count as fits if its format carries on.
    :guessed => :retrial

    // This burst has either lost its beginning, or is whole and had a hiccup or two. It's only
    // taken for whole if that needs no new format.
    :new if @rival.fits_burst() => :loss

    // A slow device pauses after each packet, and one short packet could always be the end of a
    // longer one. So a format that has filled one burst gets the benefit of the doubt in the next.
    :new | :familiar => :doubt(:familiar)
    :settled => :doubt(:settled)
  }
}

fn Tracker.stage(self) -> Stage {
  is_full = @held_count - @waiting == max_trial_packets or @held_count == max_held
  if is_full { :over } else { :under_way }
}

fn Tracker.demand(self, track: Track, stage: Stage) -> Demand {
  trust = track.trust
  is_waived = @has_convinced(track) and (trust.is_waived_early or stage is :over)
  Demand {
    head_start: trust.head_start,
    min_score: if is_waived { none } else { trust.min_score },
    counts_short_pauses: not @spares_slow_line(),
  }
}

// No score is enough while the whole burst could be one that has lost its beginning.
fn Tracker.meets(self, format: Listed, demand: Demand) -> Bool {
  claim Scores.confirms.calls.size <= 1

  if @rival.fits_burst() { return false }
  Demand { head_start, min_score, counts_short_pauses } = demand
  if counts_short_pauses { return @scores.confirms(format, head_start, min_score) }
  @scores.without_short_pauses().confirms(format, head_start, min_score)
}

fn Tracker.has_convinced(self, track: Track) -> Bool {
  @fits == convincing_fits and @is_described(track)
}

// A described format may yet fit for long enough, unless the pauses are against it.
fn Tracker.may_yet_convince(self, track: Track) -> Bool {
  @is_described(track) and @scores.pauses_in_favor(track.format) >= 0
}

fn Tracker.is_described(self, track: Track) -> Bool {
  @roster.format(track.format) is :described(_)
}

// A slow line's pauses say nothing, so they mustn't cost the first press. After that or a stray
// byte, they do count against a reading, or noise on such a line would click far more often.
fn Tracker.spares_slow_line(self) -> Bool {
  @scores.is_slow_line and not @reporter.has_pressed and not @has_had_stray_byte
}

// Whether a win now could click because a new format has just ruled out the true reading. With few
// packets held, a byte can only have been lost just before the change, which nothing can settle.
fn Tracker.needs_one_more_packet(self, track: Track) -> Bool {
  proved require @waiting <= max_held

  @held_count > misread_before_change
    and @scores.has_just_ruled_out()
    and @scores.pauses_in_favor(track.format) <= 0
    and @reporter.would_change_buttons(@held[..@waiting])
}
