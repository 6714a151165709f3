// Finds the packets in a burst, which is the bytes between two long pauses.
//
// The tracker follows one reading of the stream, which is a format and an alignment. A packet that
// has lost a byte can look perfect, so each is held back until later bytes vouch for it. That's a
// trial: all readings are scored afresh from a packet boundary, and if the tracker's own clearly
// wins, the packets from before that boundary are reported. Most trials last one packet, and
// verdict.stet has their rules.
//
// When the reading breaks, the tracker searches: it keeps the bytes until one reading leads, and
// then follows that one from where the search began. It too has to win a trial.
//
// A change of format rules out the true reading too, and can leave a wrong one as the winner. So
// after a long doubt a win may be provisional: its presses wait until one more packet has fit.
//
// Fixed bits can stay right for ever in a wrong reading, and even in a wrong format. So when pauses
// fall where the tracker doesn't expect them, it also follows the rival reading that they suggest.

part verdict

import ../formats { Packet, max_packet_size, min_packet_size }
import ./burst { Burst }
import ./distance { Distance }
import ./reporter { Event, Reporter }
import ./rival { Gap, Opening, Rival }
import ./roster { Listed, Roster }
import ./scores { Reading, Scores, max_run, pauses_to_overrule }

type Track { format: Listed, trust: Trust }

const max_trial_packets = max_run / max_packet_size
const max_held = 2 * max_trial_packets

// A search has to leave room in `held` for a trial of two packets.
const max_waiting = max_held - 2
const max_search = max_waiting * min_packet_size

pub type Tracker {
  pub readonly roster: Roster,

  // The reading that's being followed, if any, and the bytes that aren't yet part of a packet.
  track: Track? = none,
  bytes: [u8; max_search] = [0; max_search],
  byte_count: Size = 0,

  // The packets that haven't been reported. The current trial began after the first `waiting`.
  held: [Packet; max_held] = [Packet {}; max_held],
  held_count: Size = 0,
  waiting: Size = 0,

  // If the last trial's win was provisional, how many of the waiting packets are left from it.
  provisional: Size? = none,

  // How many packets in a row have fit the reading, until that's convincing.
  fits: Size = 0,

  // Whether any byte of this stream has needed a search, or had its packet cut by a long pause.
  has_had_stray_byte: Bool = false,

  scores: Scores,
  rival: Rival = :absent,
  pub readonly reporter: Reporter,
  pub readonly burst: ProofOnly<Burst> = proof_only(Burst { is_new_format: false }),
}

pub fn Tracker.new(take roster: Roster, expected: Listed?) -> Tracker {
  proved require if expected is some(format) { roster.has(format) }
  claim result.is_valid() and result.is_at_rest() and result.is_clean()

  Tracker { scores: Scores.new(roster), reporter: Reporter.new(expected, roster), roster }
}

pub fn Tracker.set_swapped(edit self, is_swapped: Bool) { @reporter.set_swapped(is_swapped) }

// The first byte after a long pause is presumed to be a header, and so it tells the format. The
// header may have been lost, though, which the rival will show.
pub fn Tracker.begin_burst(edit self, byte: u8, listener: fn(Event)) {
  proved require @is_valid() and @is_at_rest()
  claim @is_valid() and @is_empty()
  claim @taken() == (old self).taken() and @burst == (old self).next_burst(byte)
  claim if (old self).is_clean() { @is_clean() and @format() == @roster.with_header(byte) }

  @burst = proof_only(@next_burst(byte))
  if not (@track is some(track) and track.format.is_header(byte)) { @lose(listener) }
  if (@track?.trust else :guessed) is :guessed {
    format = @roster.with_header(byte) else return
    @track = Track { format, trust: if @reporter.format == format { :familiar } else { :new } }
  }

  @rival = :opening(Opening {})
  @scores.begin_burst(@roster)
}

pub fn Tracker.add(edit self, byte: u8, follows_pause: Bool, listener: fn(Event)) {
  proved require @is_valid()
  claim @is_valid()
  claim if (old self).is_empty() { @holds_only(byte) }
  claim if (old self).format() is some(format) and (old self).expects(format, byte, follows_pause) {
    @has_taken(old self, format, byte)
  }

  claim @burst == (old @burst).after(follows_pause, is_header: old @byte_count == 0)

  // The counts of calls, here and below, keep the proofs of the limits on work short.
  claim Scores.is_out_of_step.calls.size <= 1 except [listener]
  claim Scores.leader.calls.size <= 1 except [listener]
  claim Scores.confirms.calls.size <= 1 except [listener]
  claim Reporter.report.calls.size <= max_held except [listener]

  // The steps below show that a clean stream's hiccups are too few to displace the reading.
  spec stays_clean = @format() is some(format) and @expects(format, byte, follows_pause)
  @burst = proof_only(@burst.after(follows_pause, is_header: @byte_count == 0))

  // There's usually no rival, and then only a pause that's unexpected can start one.
  if @rival is not :absent or @gap_before(byte, follows_pause).is_unexpected_pause() {
    @rival = @rival.after(byte, @gap_before(byte, follows_pause), @roster)
    prove if stays_clean { @rival.rests_on_hiccups(@burst) }
    prove if stays_clean { @rival.winner() is none }
    if follows_pause and @rival.winner() is some(format) { @yield_to(format, listener) }
  }

  if @track is some(track) and not track.format.allows(@byte_count, byte) {
    if @byte_count == 0 and track.trust is :settled and not @rival.fits_burst() {
      // The format may have changed, in which case the held packets are good. The search will tell.
      @begin_search(listener)
    } else {
      @lose(listener)
    }
  }

  @scores.add(byte, follows_pause, @roster)
  @bytes[@byte_count] = byte
  @byte_count += 1
  prove if stays_clean { @track == old @track and @byte_count == old @byte_count + 1 }
  prove if stays_clean and @format() is some(format) {
    old @scores.size % format.size == old @byte_count
  }

  prove if stays_clean and @format() is some(format) {
    @scores.most_inside(format) <= @burst.hiccups_in_last(@scores.size)
  }

  prove if stays_clean { @is_clean() }
  match @track {
    some(track) => if @byte_count == track.format.size { @end_packet(track, listener) }
    none => @search(listener)
  }
}

fn Tracker.gap_before(self, byte: u8, follows_pause: Bool) -> Gap {
  if not follows_pause { return :no_pause }
  track = @track else return :stray_pause
  if @byte_count > 0 or track.trust is :guessed { return :stray_pause }
  if track.format.is_header(byte) { :expected_pause } else { :pause_before_misfit }
}

// The pauses have shown that the next byte begins a packet of this format.
fn Tracker.yield_to(edit self, format: Listed, listener: fn(Event)) {
  proved require @is_valid() and @roster.has(format)
  claim @is_valid()
  claim if (old self).is_empty() { @is_empty() }

  // A search's packets are kept if the rival has seen them all.
  if @track is none and @byte_count < pauses_to_overrule * format.size {
    @follow(format, @byte_count / format.size)
  }

  guess = Track { format, trust: :guessed }
  if @track == guess and @byte_count == 0 { return }
  @lose(listener)
  @track = guess
}

// A long pause either breaks a packet, or ends the trial with a verdict on every packet that's
// held.
pub fn Tracker.end_burst(edit self, listener: fn(Event)) {
  proved require @is_valid()
  claim @is_valid() and @is_at_rest()
  claim Scores.confirms.calls.size <= 1 except [listener]
  claim Reporter.report.calls.size <= max_held except [listener]
  claim if (old self).may_end_burst() {
    @is_clean() and @taken() == (old self).taken() and @last_format() == (old self).last_format()
  }

  track = @track else return @lose(listener)
  if @byte_count > 0 {
    @has_had_stray_byte = true
    return @lose(listener)
  }

  @uphold_win(track, listener)
  @scores.add_long_pause(@roster)
  @rival = @rival.after_long_pause()

  // The steps below show that no verdict drops a clean burst's packets.
  prove if (old self).may_end_burst() { @rival.rests_on_hiccups(@burst) }
  verdict = @verdict_at_long_pause(track)
  prove if (old self).may_end_burst() { verdict is not :loss | :retrial }
  @pronounce(verdict, track, listener)
  match verdict {
    :retrial => @guess_again(track.format, dropped: @held_count)
    :loss => @lose(listener)
    else => @next_trial(ready: @held_count, listener)
  }
}

fn Tracker.end_packet(edit self, track: Track, listener: fn(Event)) {
  proved require @track == track and @is_valid_after_byte() and @byte_count == track.format.size
  claim @is_valid()
  claim Scores.confirms.calls.size <= 1 except [listener]
  claim Reporter.report.calls.size <= max_held except [listener]
  claim if (old self).is_clean() {
    @is_clean()
      and @format() == track.format
      and @byte_count == 0
      and @taken() == (old self).taken()
        .after(@roster.format(track.format).decode((old self).pending()).motion)
  }

  @hold(@roster.format(track.format).decode(@bytes[..@byte_count]))
  @byte_count = 0
  @uphold_win(track, listener)

  // The steps below show that no verdict drops a clean stream's packets.
  spec taken =
    (old self).taken().after(@roster.format(track.format).decode((old self).pending()).motion)
  prove @taken() == taken
  verdict = @verdict_after_packet(track)
  prove if (old self).is_clean() { verdict is not :loss | :retrial }
  @pronounce(verdict, track, listener)
  prove @taken() == taken
  prove if (old self).is_clean() { @is_clean() }
  match verdict {
    :pending => @scores.end_packet()
    :win => @next_trial(ready: @waiting, listener)
    :provisional_win => @withhold_presses(listener)
    :doubt(_) => @next_trial(ready: if @waits_for_rival() { 0 } else { @waiting }, listener)
    :retrial => @guess_again(track.format, dropped: @waiting)
    :loss => @lose(listener)
  }
}

// Gives the reading the trust that the verdict does, and tells the reporter how sure to be.
fn Tracker.pronounce(edit self, verdict: Verdict, track: Track, listener: fn(Event)) {
  proved require @reads_only_listed() and @track == track
  claim @reads_only_listed() and @reporter.moved == old @reporter.moved
  claim @track == match verdict {
    :win | :provisional_win => Track { ..track, trust: :settled }
    :doubt(trust) => Track { ..track, trust }
    :pending | :retrial | :loss => track
  }

  claim @reporter.alignment == match verdict {
    :win => :sure
    :pending | :retrial | :loss if track.trust is :guessed => old @reporter.alignment
    else => :in_doubt
  }

  match verdict {
    :win => {
      @track = Track { ..track, trust: :settled }
      @reporter.become_sure(track.format, @roster, listener)
    }
    :provisional_win => {
      @track = Track { ..track, trust: :settled }
      @reporter.announce(track.format, @roster, listener)
      @reporter.doubt(listener)
    }
    :doubt(trust) => {
      @track = Track { ..track, trust }
      @reporter.doubt(listener)
    }

    // The decoder stays lost for as long as its reading is only a guess.
    :pending | :retrial | :loss => if track.trust is not :guessed { @reporter.doubt(listener) }
  }
}

// A rival with longer packets may need one more trial to reach its third pause.
fn Tracker.waits_for_rival(self) -> Bool { @rival.fits_burst() and @held_count < max_held }

// Begins the next trial, but keeps back the waiting packets from the first press on, as far as
// there's room for them.
inline fn Tracker.withhold_presses(edit self, listener: fn(Event)) {
  proved require 0 <= @held_count - @waiting <= max_trial_packets and @held_count <= max_held
  proved require @reporter.alignment is not :lost
  claim @held_count <= old @held_count and @held_count < max_held
  claim @provisional == old @waiting - (old @held_count - @held_count)

  ready = max(@reporter.count_before_press(@held[..@waiting]), Int(@held_count == max_held))
  @provisional = @waiting - ready
  @next_trial(ready, listener)
}

// A packet or a long pause has fit the reading, so any provisional win stands.
inline fn Tracker.uphold_win(edit self, track: Track, listener: fn(Event)) {
  count = @provisional.take() else return
  @reporter.become_sure(track.format, @roster, listener)
  @report_first(count, listener)
  @waiting -= count
}

// Reports the oldest packets, which are ready. The rest wait for the next trial.
inline fn Tracker.next_trial(edit self, ready: Size, listener: fn(Event)) {
  proved require ready <= @held_count <= max_held and @reporter.alignment is not :lost
  claim @held_count == old @held_count - ready
  claim @waiting == @held_count and @scores.is_fresh()
  claim @reporter.alignment == old @reporter.alignment
  claim @taken() == (old self).taken()

  @report_first(ready, listener)
  @waiting = @held_count
  @scores.restart()
}

inline fn Tracker.report_first(edit self, count: Size, listener: fn(Event)) {
  proved require count <= @held_count <= max_held and @reporter.alignment is not :lost
  claim Reporter.report.calls.size <= count except [listener]
  claim @held_count == old @held_count - count
  claim @reporter.alignment == old @reporter.alignment
  claim @taken() == (old self).taken()

  for index, packet in @held[..count] {
    invariant @reporter.moved == (old @reporter.moved).plus(Distance.of(@held[..index]))

    @reporter.report(packet, listener)
  }

  spec kept = @held[count..@held_count]
  prove @held[..@held_count] == @held[..count] + kept
  @drop_first(count)
  prove @held[..@held_count] == kept
}

inline fn Tracker.drop_first(edit self, count: Size) {
  proved require count <= @held_count <= max_held

  @held_count -= count
  for i in 0..@held_count { @held[i] = @held[count + i] }
}

fn Tracker.search(edit self, listener: fn(Event)) {
  proved require @track is none and @is_valid_after_byte()
  claim @is_valid()
  claim if old @byte_count == 1 {
    @is_empty() or (@held_count == old @held_count and @pending() == (old self).pending())
  }

  @has_had_stray_byte = true
  if @scores.leader(@roster) is some(Reading { format, .. }) {
    packet_count = @rival.packets_allowed(format, @byte_count / format.size)
    if packet_count > 0 { return @follow(format, packet_count) }
  }

  if @scores.rules_out_all() or @byte_count == max_search { @lose(listener) }
}

// Takes the search's last bytes for this many packets of the format.
fn Tracker.follow(edit self, format: Listed, packet_count: Size) {
  proved require @byte_count <= max_search and packet_count <= @byte_count / format.size
  proved require @held_count < max_held and @roster.has(format)
  claim @held_count <= max_waiting

  start = @byte_count - packet_count * format.size

  // If the new reading begins just where the old one ended, no byte was lost between them.
  if start > 0 or @held_count + packet_count > max_waiting { @held_count = 0 }
  for index in 0..packet_count {
    // This keeps the proofs of the limits on work short.
    invariant identical(@roster, old @roster)

    at = start + index * format.size
    @hold(@roster.format(format).decode(@bytes[at..at + format.size]))
  }

  @guess(format)
}

// Gives a guess another trial, without the oldest of its packets.
fn Tracker.guess_again(edit self, format: Listed, dropped: Size) {
  proved require dropped <= @held_count <= max_held
  claim @held_count == old @held_count - dropped and @is_new_guess(format)

  @drop_first(dropped)
  @guess(format)
}

fn Tracker.guess(edit self, format: Listed) {
  proved require @held_count <= max_held
  claim @is_new_guess(format)

  // The trial will only vouch for the alignment after these packets, and another byte may have been
  // lost among them. So their movement is kept, but not what they say of the buttons.
  for edit packet in @held[..@held_count] { packet.buttons = @reporter.confirmed }

  @track = Track { format, trust: :guessed }
  @byte_count = 0
  @waiting = @held_count
  @scores.restart()
}

fn Tracker.hold(edit self, packet: Packet) {
  proved require @held_count < max_held
  claim @held_count == old @held_count + 1 and @taken() == (old self).taken().after(packet.motion)

  @held[@held_count] = packet
  @held_count += 1
  if @fits < convincing_fits { @fits += 1 }
}

// The device is gone, and the next may be another.
pub fn Tracker.finish(edit self, listener: fn(Event)) {
  proved require @reads_only_listed()
  claim @is_valid() and @is_at_rest() and @reporter.alignment is :lost
  claim @reporter.moved == old @reporter.moved

  @lose(listener)
  @reporter.forget_presses()
  @has_had_stray_byte = false
}

// Gives up the reading, along with the packets that nothing has vouched for.
fn Tracker.lose(edit self, listener: fn(Event)) {
  proved require @reads_only_listed()
  claim @is_valid() and @is_at_rest() and @reporter.alignment is :lost
  claim @track is none and @reporter.moved == old @reporter.moved

  @held_count = 0
  @begin_search(listener)
}

fn Tracker.begin_search(edit self, listener: fn(Event)) {
  claim @track is none and @byte_count == 0 and @waiting == 0 and @scores.is_fresh()
  claim @reporter.alignment is :lost and @reporter.moved == old @reporter.moved

  @reporter.lose(listener)
  @track = none
  @rival = @rival.after_loss()
  @byte_count = 0
  @waiting = 0
  @provisional = none
  @fits = 0
  @scores.restart()
}

// The claims above are written in terms of these definitions, which are never compiled.

pub spec fn Tracker.is_valid(self) -> Bool {
  @is_valid_after_byte() and @byte_count < (@track?.format.size else max_search)
}

// The byte that has just been added may have filled a packet or a search.
spec fn Tracker.is_valid_after_byte(self) -> Bool {
  on_trial = @held_count - @waiting
  is_lost = @reporter.alignment is :lost
  @reads_only_listed() and @held_count < max_held and @byte_count <= max_search and match @track {
    some(track) => {
      0 <= on_trial < max_trial_packets
        and @scores.size == on_trial * track.format.size + @byte_count
        and (is_lost or track.trust is not :guessed)
        and if @provisional is some(count) { count <= @waiting and track.trust is :settled }
    }
    none => @scores.size == @byte_count and @waiting == 0 and @provisional is none and is_lost
  }
}

pub spec fn Tracker.reads_only_listed(self) -> Bool {
  @reporter.reads_only(@roster)
    and @rival.is_among(@roster)
    and if @track is some(track) { @roster.has(track.format) }
}

spec fn Tracker.is_new_guess(self, format: Listed) -> Bool {
  @track == Track { format, trust: :guessed }
    and @byte_count == 0
    and @waiting == @held_count
    and @scores.is_fresh()
}

pub spec fn Tracker.is_empty(self) -> Bool { @held_count == 0 and @byte_count == 0 }

// Whether the tracker is as a long pause leaves it.
pub spec fn Tracker.is_at_rest(self) -> Bool {
  @is_empty() and @scores.is_fresh() and @track?.trust != Trust.new
}

pub spec fn Tracker.holds_at_most(self, packets: Int, bytes: Int) -> Bool {
  @held_count <= packets and @byte_count <= bytes
}

// Whether nothing but this byte is left to be reported or made into a packet.
pub spec fn Tracker.holds_only(self, byte: u8) -> Bool {
  @held_count == 0 and (@byte_count == 0 or (@byte_count == 1 and @bytes[0] == byte))
}

pub spec fn Tracker.format(self) -> Listed? { @track?.format }

// In a clean stream, this is the format of the last burst, or before that the expected one.
pub spec fn Tracker.last_format(self) -> Listed? { @format() else @reporter.format }

pub spec fn Tracker.next_burst(self, header: u8) -> Burst {
  Burst { is_new_format: @roster.with_header(header) != @last_format() }
}

// The bytes so far of the next packet.
pub spec fn Tracker.pending(self) -> [u8] { @bytes[..min(@byte_count, max_search)] }

// All the movement that has been reported or is held.
pub spec fn Tracker.taken(self) -> Distance {
  @reporter.moved.plus(Distance.of(@held[..min(@held_count, max_held)]))
}

// Whether the tracker is as a clean stream leaves it.
pub spec fn Tracker.is_clean(self) -> Bool {
  match @track {
    some(track) => {
      track.trust is not :guessed
        and (track.trust is not :new or @burst.is_new_format)
        and @burst.earlier_hiccup <= @burst.last_hiccup < @burst.size
        and @burst.size >= @byte_count
        and @scores.has_exact_counts(track.format)
        and @scores.most_inside(track.format) <= @burst.hiccups_in_last(@scores.size)
        and @rival.rests_on_hiccups(@burst)
    }
    none => @is_empty()
  }
}

// Whether a clean stream in this format could go on with this byte.
pub spec fn Tracker.expects(self, format: Listed, byte: u8, follows_pause: Bool) -> Bool {
  @is_clean()
    and format.allows(@byte_count, byte)
    and not @burst.after(follows_pause, is_header: @byte_count == 0).is_crowded
}

// Whether a clean stream could have a long pause here.
pub spec fn Tracker.may_end_burst(self) -> Bool {
  @is_clean() and @byte_count == 0 and not @burst.could_be_damaged()
}

// Whether the byte has joined its packet, and a packet that it completed has been taken.
pub spec fn Tracker.has_taken(self, before: Tracker, format: Listed, byte: u8) -> Bool {
  bytes = before.pending() + [byte]
  @is_clean()
    and @format() == format
    and if bytes.size == format.size {
      @pending().size == 0
        and @taken() == before.taken().after(@roster.format(format).decode(bytes).motion)
    } else {
      @pending() == bytes and @taken() == before.taken()
    }
}
