// This file is only here for its proofs, and the package's users can't import it. Its claims aren't
// on the decoder's own methods, because there they would bind each user's listener too.

part proofs/hiccups, proofs/lists

import ./formats { Format, Packet, max_packet_size }
import ./internal/burst { Burst }
import ./internal/distance { Distance }
import ./internal/reporter { Reporter }
import ./internal/roster { Roster, is_valid_list }
import ./internal/scores { Scores }
import ./realigner { Decoder, Timing, first_format }

pub type Call =
  | push(u8, Duration)
  | tick(Duration)
  | finish
  | deadline
  | alignment
  | format
  | set_buttons_swapped(Bool)
  | buttons_swapped

pub fn make_any_calls(expected: Format?, timing: Timing, formats: [Format], calls: [Call]) {
  claim never panics
  claim never allocates
  claim terminates

  var decoder = Decoder.new(expected, timing, formats) catch _ { return }
  for call in calls { make_call(edit decoder, call) }
}

// No call takes more than a fixed amount of work, whatever state the decoder is in. It never goes
// back to score old bytes again, and has a limit on each of its other jobs.
fn make_call(edit decoder: Decoder, call: Call) {
  claim Scores.add.calls.size <= 1
  claim Scores.confirms.calls.size <= 2
  claim Scores.is_out_of_step.calls.size <= 1
  claim Scores.leader.calls.size <= 1
  claim Format.decode.calls.size <= 12
  claim Reporter.report.calls.size <= 16

  match call {
    :push(byte, at) => decoder.push(byte, at, _ => {}) catch _ {}
    :tick(now) => decoder.tick(now, _ => {})
    :finish => decoder.finish(_ => {})
    :deadline => _ = decoder.deadline()
    :alignment => _ = decoder.alignment()
    :format => _ = decoder.format()
    :set_buttons_swapped(is_swapped) => decoder.set_buttons_swapped(is_swapped)
    :buttons_swapped => _ = decoder.buttons_swapped()
  }
}

// Nothing is read as a format that isn't listed, and Reporter.emit sees to it that none is
// announced. Decoder.new says that the listed ones are just those that it was given.
fn keeps_to_list(edit decoder: Decoder, call: Call) {
  claim identical(decoder.tracker.roster, old decoder.tracker.roster)
  claim before Format.decode(format, _) { (old decoder).lists(format) }

  make_call(edit decoder, call)
}

// The swap lasts until it's changed.
fn keeps_swap(edit decoder: Decoder, call: Call) {
  claim call is :set_buttons_swapped(_)
    or decoder.buttons_swapped() == (old decoder).buttons_swapped()

  make_call(edit decoder, call)
}

// How a packet is sent: its format, the time of each of its bytes, any tick just before it, and
// whether the buttons are swapped by then.
pub data Sending {
  format: Format,
  times: [Duration; max_packet_size],
  tick: Duration?,
  is_swapped: Bool,
}

spec fn Sending.last_time(self) -> Duration { @times[@format.size() - 1] }

spec fn Sending.is_unbroken(self, timing: Timing) -> Bool {
  every i in 1..@format.size() { 0s <= @times[i] - @times[i - 1] < timing.long_pause }
}

spec fn Sending.may_follow(self, before: Sending, timing: Timing) -> Bool {
  gap = @times[0] - before.last_time()
  gap >= if @format == before.format { 0s } else { timing.long_pause }
}

spec fn Sending.follows_rest(self, before: Sending, timing: Timing) -> Bool {
  @times[0] - before.last_time() >= timing.long_pause
}

// The burst after the packet's header, given the packet before it and the burst up to there.
spec fn Sending.burst_after_header(
  self,
  previous: Sending?,
  burst: Burst,
  expected: Format?,
  timing: Timing,
) -> Burst {
  before = previous else return Burst { is_new_format: @format != expected, size: 1 }
  if @follows_rest(before, timing) {
    return Burst { is_new_format: @format != before.format, size: 1 }
  }

  burst.after(@times[0] - before.last_time() >= timing.short_pause, is_header: true)
}

// The burst after the packet's first `count` bytes, given what it was after the header.
spec fn Sending.burst_after(self, count: Int, at_header: Burst, timing: Timing) -> Burst {
  if count <= 1 or count > max_packet_size { return at_header }
  follows_pause = @times[count - 1] - @times[count - 2] >= timing.short_pause
  @burst_after(count - 1, at_header, timing).after(follows_pause, is_header: false)
}

// The burst that the last of these packets is in, up to that packet's end.
spec fn last_burst(expected: Format?, timing: Timing, sendings: [Sending]) -> Burst {
  sending = sendings.last() else return Burst { is_new_format: false }
  earlier = sendings[..sendings.size - 1]
  at_header = sending.burst_after_header(
    earlier.last(),
    last_burst(expected, timing, earlier),
    expected,
    timing,
  )
  sending.burst_after(sending.format.size(), at_header, timing)
}

// The move events of a clean stream add up to what was sent, whatever its formats and packets, and
// with or without ticks and changes of the swap between them.
pub fn decode_clean_stream(
  expected: Format?,
  timing: Timing,
  formats: [Format],
  packets: [Packet],
  sendings: [Sending],
) -> Decoder {
  spec known = first_format(expected, formats)

  require packets.size == sendings.size
  proved require is_valid_list(formats) and if expected is some(format) { formats.has(format) }
  proved require every i, sending in sendings {
    formats.has(sending.format)
      and sending.format.can_carry(packets[i])
      and sending.is_unbroken(timing)
      and (i == 0 or sending.may_follow(sendings[i - 1], timing))
      and (sending.tick else sending.times[0]) <= sending.times[0]
  }

  // It may have short pauses inside its packets, but no three within 24 bytes of a burst. Nor may
  // it have a very short burst, in a new format, that those make look damaged.
  proved require every count in 1..=sendings.size {
    burst = last_burst(known, timing, sendings[..count])
    ends = count == sendings.size or sendings[count].follows_rest(sendings[count - 1], timing)
    not burst.is_crowded and not (ends and burst.could_be_damaged())
  }

  claim succeeds and result.moved() == Distance.of(packets)

  var decoder = Decoder.new(expected, timing, formats)
  spec roster = decoder.tracker.roster
  for i, sending in sendings {
    invariant decoder.timing == timing and decoder.is_between_packets()
    invariant decoder.taken() == Distance.of(packets[..i])
    invariant decoder.tracker.burst == last_burst(known, timing, sendings[..i])
    invariant if i == 0 {
      decoder.last_byte is none
        and decoder.tracker.last_format()
          == if known is some(format) { roster.find(format) } else { none }
    } else {
      decoder.last_byte == sendings[i - 1].last_time()
        and decoder.tracker.format() == decoder.listed(sendings[i - 1].format)
    }

    prove if decoder.has_paused(sending.times[0]) { decoder.may_rest() }
    proof header_tells_format(roster, sending.format, sending.format.header_bits())
    spec previous = if i == 0 { known } else { some(sendings[i - 1].format) }
    proof rows_tell_formats(roster, sending.format, previous)
    prove (roster.find(sending.format) != decoder.tracker.last_format())
      == (sending.format != previous)
    spec at_header = sending.header_seen_by(decoder)
    prove last_burst(known, timing, sendings[..i + 1])
      == sending.burst_after(sending.format.size(), at_header, timing)
    if sending.tick is some(now) {
      decoder.tick(now, _ => {})
    }

    decoder.set_buttons_swapped(sending.is_swapped)
    send(edit decoder, sending.format.encode(packets[i]), sending)
  }

  decoder.finish(_ => {})
  decoder
}

spec fn Sending.header_seen_by(self, decoder: Decoder) -> Burst {
  decoder.burst_after(@format.header_bits(), @times[0])
}

fn send(edit decoder: Decoder, bytes: [u8], sending: Sending) {
  spec at_header = sending.header_seen_by(old decoder)
  spec burst = sending.burst_after(sending.format.size(), at_header, old decoder.timing)

  proved require bytes.size == sending.format.size() and sending.is_unbroken(decoder.timing)
  proved require every offset, byte in bytes { sending.format.allows(offset, byte) }
  proved require decoder.is_between_packets() and decoder.lists(sending.format)
  proved require if decoder.has_paused(sending.times[0]) {
    decoder.may_rest()
  } else {
    decoder.tracker.format() == decoder.listed(sending.format)
  }

  proved require if decoder.last_byte is some(last) { sending.times[0] >= last }
  proved require not burst.is_crowded

  claim succeeds and decoder.is_between_packets() and decoder.timing == old decoder.timing
  claim decoder.last_byte == sending.last_time()
    and decoder.tracker.format() == decoder.listed(sending.format)
  claim decoder.taken() == (old decoder).taken().after(sending.format.decode(bytes).motion)
  claim decoder.tracker.burst == burst
    and identical(decoder.tracker.roster, old decoder.tracker.roster)

  proof crowding_lasts(sending, sending.format.size(), at_header, decoder.timing)
  proof header_tells_format(decoder.tracker.roster, sending.format, bytes[0])
  proof header_tells_format(decoder.tracker.roster, sending.format, sending.format.header_bits())
  prove decoder.burst_after(bytes[0], sending.times[0]) == at_header
  prove not sending.burst_after(1, at_header, decoder.timing).is_crowded
  decoder.push(bytes[0], sending.times[0], _ => {})
  last = bytes.size - 1
  for i in 1..last {
    invariant identical(decoder.tracker.roster, old decoder.tracker.roster)
    invariant decoder.timing == old decoder.timing and decoder.last_byte == sending.times[i - 1]
    invariant decoder.tracker.is_clean()
      and decoder.tracker.format() == decoder.listed(sending.format)
    invariant decoder.tracker.pending() == bytes[..i] and decoder.taken() == (old decoder).taken()
    invariant decoder.tracker.burst == sending.burst_after(i, at_header, decoder.timing)

    prove not sending.burst_after(i + 1, at_header, decoder.timing).is_crowded
    decoder.push(bytes[i], sending.times[i], _ => {})
  }

  prove decoder.tracker.pending() + [bytes[last]] == bytes
  decoder.push(bytes[last], sending.times[last], _ => {})
}

// The limits on pauses are in terms of Burst, so a slip there could quietly leave most streams out.
// This says without it that a stream with no hiccup meets both, and that any two aren't a crowd.
pub proof fn limits_allow_few_hiccups(expected: Format?, timing: Timing, sendings: [Sending]) {
  spec hiccups = sendings.sum(sending => sending.hiccups(sending.format.size(), timing))
  spec burst = last_burst(expected, timing, sendings)

  claim if hiccups == 0 { not burst.could_be_damaged() }
  claim if hiccups <= 2 { not burst.is_crowded }

  stream_counts_hiccups(expected, timing, sendings)
}

// How many short pauses there are among the packet's first `count` bytes.
spec fn Sending.hiccups(self, count: Int, timing: Timing) -> Int {
  claim result >= 0

  if count <= 1 or count > max_packet_size { return 0 }
  @hiccups(count - 1, timing) + Int(@times[count - 1] - @times[count - 2] >= timing.short_pause)
}
