// This file is only here for its proofs, and the package's users can't import it. Its claims aren't
// on the decoder's own methods, because there they would bind each user's listener too.
import cost
import ./formats { Format, Packet, max_packet_size }
import ./internal/distance { Distance }
import ./realigner { Decoder, Timing }

pub type Call = push(u8, Duration) | tick(Duration) | finish | deadline | alignment | format

pub fn make_any_calls(expected: Format?, timing: Timing, calls: [Call]) {
  claim never panics
  claim never allocates
  claim terminates

  var decoder = Decoder.new(expected, timing)
  for call in calls { make_call(edit decoder, call) }
}

// No call takes more than a fixed amount of work, whatever state the decoder is in. A step is about
// one pass of a loop.
fn make_call(edit decoder: Decoder, call: Call) {
  claim cost.steps() <= 500

  match call {
    :push(byte, at) => decoder.push(byte, at, _ => {}) catch _ {}
    :tick(now) => decoder.tick(now, _ => {})
    :finish => decoder.finish(_ => {})
    :deadline => _ = decoder.deadline()
    :alignment => _ = decoder.alignment()
    :format => _ = decoder.format()
  }
}

// How a packet is sent: its format, and the time of each of its bytes.
pub data Sending { format: Format, times: [Duration; max_packet_size] }

spec fn Sending.last_time(self) -> Duration { @times[@format.size - 1] }

spec fn Sending.is_unbroken(self, timing: Timing) -> Bool {
  every i in 1..@format.size { 0s <= @times[i] - @times[i - 1] < timing.short_pause }
}

spec fn Sending.may_follow(self, before: Sending, timing: Timing) -> Bool {
  gap = @times[0] - before.last_time()
  gap >= if @format == before.format { 0s } else { timing.long_pause }
}

// The move events of a clean stream add up to what was sent, whatever its packets hold.
pub fn decode_clean_stream(
  expected: Format?,
  timing: Timing,
  packets: [Packet],
  sendings: [Sending],
) -> Decoder {
  require packets.size == sendings.size
  proved require every i, sending in sendings {
    sending.format.can_carry(packets[i])
      and sending.is_unbroken(timing)
      and (i == 0 or sending.may_follow(sendings[i - 1], timing))
  }

  claim succeeds and result.moved() == Distance.of(packets)

  var decoder = Decoder.new(expected, timing)
  for i, sending in sendings {
    invariant decoder.timing == timing and decoder.is_between_packets()
    invariant decoder.taken() == Distance.of(packets[..i])
    invariant if i == 0 {
      decoder.last_byte is none
    } else {
      decoder.last_byte == sendings[i - 1].last_time()
        and decoder.tracker.format() == sendings[i - 1].format
    }

    send(edit decoder, sending.format.encode(packets[i]), sending)
  }

  decoder.finish(_ => {})
  decoder
}

fn send(edit decoder: Decoder, bytes: [u8], sending: Sending) {
  proved require bytes.size == sending.format.size and sending.is_unbroken(decoder.timing)
  proved require every offset, byte in bytes { sending.format.allows(offset, byte) }
  proved require decoder.is_between_packets()
  proved require decoder.has_paused(sending.times[0]) or decoder.tracker.format() == sending.format
  proved require if decoder.last_byte is some(last) { sending.times[0] >= last }

  claim succeeds and decoder.is_between_packets() and decoder.timing == old decoder.timing
  claim decoder.last_byte == sending.last_time() and decoder.tracker.format() == sending.format
  claim decoder.taken() == (old decoder).taken().after(sending.format.decode(bytes).motion)

  decoder.push(bytes[0], sending.times[0], _ => {})
  last = bytes.size - 1
  for i in 1..last {
    invariant decoder.timing == old decoder.timing and decoder.last_byte == sending.times[i - 1]
    invariant decoder.tracker.is_clean() and decoder.tracker.format() == sending.format
    invariant decoder.tracker.pending() == bytes[..i] and decoder.taken() == (old decoder).taken()

    decoder.push(bytes[i], sending.times[i], _ => {})
  }

  prove decoder.tracker.pending() + [bytes[last]] == bytes
  decoder.push(bytes[last], sending.times[last], _ => {})
}
