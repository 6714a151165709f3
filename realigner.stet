// Finds the packets in a pointing device's unmarked byte stream, and turns them into events. It
// recovers from lost bytes, and notices a change of format.
//
// This file keeps the time, and internal/tracker.stet explains how the packets are found.

pub module

import ./formats { Format, built_in }
import ./internal/burst { Burst }
import ./internal/distance { Distance }
import ./internal/reporter
import ./internal/roster { Listed, Roster, is_valid_list }
import ./internal/tracker { Tracker }

pub type Event = reporter.Event
pub type Alignment = reporter.Alignment
pub type BadList = roster.BadList

// A gap between two bytes of at least short_pause suggests that a packet begins, so it should be
// longer than the gaps inside one, as the timestamps show them. One of at least long_pause always
// ends a packet.
pub data Timing { short_pause: Duration = 3ms, long_pause: Duration = 20ms }
  where 0s < short_pause <= long_pause

// A clock that jumps back could hide a long pause, so such a byte is refused.
pub data TimeWentBack { by: Duration }

TimeWentBack is Shown {
  fn text(self) -> Text { "a byte is timed {@by} before the one that it follows" }
}

pub type Decoder {
  internal readonly timing: Timing,

  // When the last byte came, or none if a long pause has passed since.
  internal readonly last_byte: Duration? = none,
  internal readonly tracker: Tracker,
}
  claim @tracker.is_valid()
  claim @tracker.holds_at_most(packets: 7, bytes: 17)
  claim @last_byte is not none or @tracker.is_at_rest()

// If you know the format that the device starts in, pass it, and its very first click will count,
// unless that packet also moves so fast that it could be noise.
//
// The decoder reads only the formats that are listed. If there's just one, it's the expected one.
pub fn Decoder.new(
  expected: Format? = none,
  timing: Timing = Timing {},
  formats: [Format] = built_in,
) -> Decoder fails BadList {
  claim succeeds == (is_valid_list(formats) and if expected is some(format) { formats.has(format) })
  claim if succeeds {
    every format: Format { result.lists(format) == formats.has(format) }
  }

  claim if succeeds { result.format() == first_format(expected, formats) }
  claim if succeeds {
    result.tracker.last_format()
      == if first_format(expected, formats) is some(format) { result.listed(format) } else { none }
  }

  claim if succeeds { not result.buttons_swapped() }
  claim if succeeds { result.may_rest() and result.taken() == Distance.of([]) }

  listed = Roster.of(formats)
  var first: Listed? = if formats is [only] { listed.find(only) } else { none }
  if expected is some(format) { first = listed.find(format) else fail :not_listed(format) }
  Decoder { timing, tracker: Tracker.new(listed, first) }
}

pub fn Decoder.alignment(self) -> Alignment { @tracker.reporter.alignment }

// The format that was last confirmed, or else the expected one.
pub fn Decoder.format(self) -> Format? {
  claim if result is some(format) { @lists(format) }

  @tracker.roster.format(try @tracker.reporter.format)
}

pub fn Decoder.buttons_swapped(self) -> Bool { @tracker.reporter.is_swapped }

// While this is on, the device's left button is pressed as right and its right as left, even if the
// packet has already come. A button that's already down keeps its name until it's released.
pub fn Decoder.set_buttons_swapped(edit self, is_swapped: Bool) {
  claim @buttons_swapped() == is_swapped
  claim if is_swapped == (old self).buttons_swapped() { identical(self, old self) }

  @tracker.set_swapped(is_swapped)
}

// Takes a byte and the time that it came, counted from any origin. The listener is called with
// each event that's ready.
pub fn Decoder.push(edit self, byte: u8, at: Duration, listener: fn(Event)) fails TimeWentBack {
  claim fails == (old @last_byte is some(last) and at < last)
  claim if fails { identical(self, old self) } else { @last_byte == at and @timing == old @timing }

  // Nothing from before a long pause is left to join the byte in a packet.
  claim if (old self).has_paused(at) { @tracker.holds_only(byte) }

  // A byte of a clean stream is always accepted.
  claim if (old self).format_of(byte, at) is some(format) and (old self).expects(format, byte, at) {
    @tracker.has_taken(old @tracker, format, byte)
      and @tracker.burst == (old self).burst_after(byte, at)
  }

  gap = if @last_byte is some(last) { at - last } else { @timing.long_pause }
  if gap < 0s { fail TimeWentBack { by: -gap } }

  if gap >= @timing.long_pause {
    @end_burst(listener)
    @tracker.begin_burst(byte, listener)
  }

  @last_byte = at
  @tracker.add(byte, follows_pause: gap >= @timing.short_pause, listener)
}

// When to call `tick`, unless another byte comes first.
pub fn Decoder.deadline(self) -> Duration? {
  // It's the first time at which a tick reports all that's held back, unless that's past the end of
  // a Duration's range.
  claim match result {
    some(deadline) => every now: Duration {
      deadline.micros() == 1 << 60 or @has_paused(now) == (now >= deadline)
    }
    none => @tracker.is_empty()
  }

  (try @last_byte) + @timing.long_pause
}

// Says that no byte has come up to this time. After a long pause, it reports all that was held
// back.
pub fn Decoder.tick(edit self, now: Duration, listener: fn(Event)) {
  claim if (old self).has_paused(now) { @tracker.is_empty() }
  claim if not (old self).has_paused(now) { identical(self, old self) }
  claim if (old self).may_rest() {
    @may_rest()
      and @taken() == (old self).taken()
      and @tracker.last_format() == (old @tracker).last_format()
  }

  if @last_byte is some(last) and now - last >= @timing.long_pause { @end_burst(listener) }
}

// Says that the device is gone. It reports all that was held back, and releases the buttons. If the
// decoder is used again, its clock may start over.
pub fn Decoder.finish(edit self, listener: fn(Event)) {
  claim @alignment() is :lost
  claim if (old self).may_rest() { @moved() == (old self).taken() }

  @end_burst(listener)
  @tracker.finish(listener)
}

fn Decoder.end_burst(edit self, listener: fn(Event)) {
  if @last_byte.take() is not none { @tracker.end_burst(listener) }
}

// The claims here and in proved.stet are written in terms of these, which are never compiled.

internal spec fn Decoder.has_paused(self, now: Duration) -> Bool {
  match @last_byte {
    some(last) => now - last >= @timing.long_pause
    none => true
  }
}

spec fn Decoder.format_of(self, byte: u8, at: Duration) -> Listed? {
  if @has_paused(at) { @tracker.roster.with_header(byte) } else { @tracker.format() }
}

spec fn Decoder.expects(self, format: Listed, byte: u8, at: Duration) -> Bool {
  match @last_byte {
    some(last) if not @has_paused(at) => {
      at >= last and @tracker.expects(format, byte, at - last >= @timing.short_pause)
    }
    else => @may_rest()
  }
}

internal spec fn Decoder.burst_after(self, byte: u8, at: Duration) -> Burst {
  match @last_byte {
    some(last) if not @has_paused(at) => {
      @tracker.burst.after(at - last >= @timing.short_pause, @tracker.pending().size == 0)
    }
    else => @tracker.next_burst(byte).after(follows_pause: true, is_header: true)
  }
}

// Whether a clean stream could end here, or have a long pause.
internal spec fn Decoder.may_rest(self) -> Bool { @tracker.may_end_burst() }

internal spec fn Decoder.is_between_packets(self) -> Bool {
  @tracker.is_clean() and @tracker.pending().size == 0
}

internal spec fn first_format(expected: Format?, formats: [Format]) -> Format? {
  if formats.size == 1 { formats[0] } else { expected }
}

internal spec fn Decoder.lists(self, format: Format) -> Bool { @tracker.roster.lists(format) }

internal spec fn Decoder.listed(self, format: Format) -> Listed? { @tracker.roster.find(format) }

internal spec fn Decoder.taken(self) -> Distance { @tracker.taken() }
internal spec fn Decoder.moved(self) -> Distance { @tracker.reporter.moved }
