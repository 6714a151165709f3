// Follows the packets that the pauses suggest, for as long as the tracker doesn't trust those.
//
// A trial can be too short to see three pauses of a longer format, so the rival outlives trials. It
// has to fit exactly, with a pause before each of its packets and none inside them, because a slow
// line or a coarse clock has pauses that suit many readings.

import ../formats { max_packet_size }
import ./burst { Burst }
import ./roster { Listed, Roster }
import ./scores { pauses_to_overrule }

pub type Rival = absent | opening(Opening) | streak(Streak)

// The bytes before a burst's first short pause, while they're few enough to be a packet's end. The
// latest is lowest.
pub data Opening { size: Size = 0, bytes: u64 = 0 }

// Packets in a row that each follow a pause, the last of which has `byte_count` bytes so far. They
// fit the burst if all that came before them could be the end of such a packet.
pub data Streak {
  format: Listed,
  pauses: Size,
  byte_count: Size,
  fits_burst: Bool,

  // Whether the last of them began just where a whole packet ended, in any format.
  follows_packet: Bool,
}

// What came just before a byte, and what the tracker makes of it.
pub type Gap =
  | no_pause

  // The tracker trusts that a packet has just ended, and that this byte is the next one's header.
  | expected_pause

  // It trusts that a packet has just ended, but this byte can't begin another of that format.
  | pause_before_misfit

  // It's partway through a packet, or has no reading that it trusts.
  | stray_pause

pub fn Gap.is_unexpected_pause(self) -> Bool { self is :pause_before_misfit | :stray_pause }

pub fn Rival.after(self, byte: u8, gap: Gap, roster: Roster) -> Rival {
  // Only a pause that the tracker didn't expect can start a streak.
  claim if self is not :streak(_) and gap is :no_pause | :expected_pause {
    result is not :streak(_)
  }

  claim if @is_among(roster) { result.is_among(roster) }

  match self {
    :opening(Opening { size, bytes }) if size == 0 or gap is :no_pause => {
      if size >= max_packet_size - 1 { return :absent }
      :opening(Opening { size: size + 1, bytes: (bytes <<% 8) | byte })
    }
    _ if gap.is_unexpected_pause() => @after_pause(byte, gap, roster)
    :streak(streak) if gap is :no_pause and streak.goes_on_with(byte) => {
      :streak(Streak { ..streak, byte_count: streak.byte_count + 1 })
    }
    else => :absent
  }
}

fn Rival.after_pause(self, byte: u8, gap: Gap, roster: Roster) -> Rival {
  format = roster.with_header(byte) else return :absent
  follows_packet = gap is :pause_before_misfit or @is_whole()
  if self is :streak(streak) and streak.format == format and streak.is_whole() {
    pauses = min(streak.pauses + 1, pauses_to_overrule)
    return :streak(Streak { ..streak, pauses, byte_count: 1, follows_packet })
  }

  fits_burst = self is :opening(opening) and opening.could_end(format)
  :streak(Streak { format, pauses: 1, byte_count: 1, fits_burst, follows_packet })
}

pub fn Rival.after_long_pause(self) -> Rival {
  if @is_whole() { self } else { :absent }
}

fn Rival.is_whole(self) -> Bool { self is :streak(streak) and streak.is_whole() }

// The tracker has dropped the burst's opening, so it no longer matters what that was.
pub fn Rival.after_loss(self) -> Rival {
  if self is :streak(streak) { :streak(Streak { ..streak, fits_burst: false }) } else { :absent }
}

// The rival's format, once it has had enough pauses to displace any other reading.
pub fn Rival.winner(self) -> Listed? {
  if self is :streak(streak) and streak.pauses == pauses_to_overrule { streak.format } else { none }
}

// Whether the whole burst so far is just what a device would send if its first packet had lost its
// beginning.
pub fn Rival.fits_burst(self) -> Bool { self is :streak(streak) and streak.fits_burst }

// A search has found `count` packets of this format that end here. This says how many of the last
// of them are real. A pause and a header just after a whole packet outweigh any score.
pub fn Rival.packets_allowed(self, format: Listed, count: Size) -> Size {
  claim result <= count

  :streak(streak) = self else return count
  if not streak.follows_packet { return count }
  if streak.format == format and streak.is_whole() { min(count, streak.pauses) } else { 0 }
}

pub spec fn Rival.is_among(self, roster: Roster) -> Bool {
  if self is :streak(streak) { roster.has(streak.format) }
}

// Whether the rival has had nothing to go on but the burst's last two hiccups.
pub spec fn Rival.rests_on_hiccups(self, burst: Burst) -> Bool {
  match self {
    :absent => true
    :opening(opening) => opening.size == burst.size and not burst.has_pause_between_packets
    :streak(Streak { format, pauses, byte_count, fits_burst, .. }) => {
      start = if pauses == 1 { burst.last_hiccup } else { burst.earlier_hiccup }
      1 <= pauses <= 2
        and byte_count == burst.size - burst.last_hiccup
        and byte_count <= format.size
        and burst.last_hiccup - start <= format.size
        and if fits_burst {
          start < format.size and burst.has_early_hiccup and not burst.has_pause_between_packets
        }
    }
  }
}

fn Opening.could_end(self, format: Listed) -> Bool {
  if @size >= format.size { return false }
  for back in 0..@size {
    if not format.allows(format.size - 1 - back, u8.wrap(@bytes >> (8 * back))) { return false }
  }

  true
}

fn Streak.is_whole(self) -> Bool { @byte_count == @format.size }

fn Streak.goes_on_with(self, byte: u8) -> Bool {
  @byte_count < @format.size and @format.allows(@byte_count, byte)
}
