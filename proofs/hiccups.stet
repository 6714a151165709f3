// Lemmas about the short pauses inside a stream's packets.

part of proved

proof fn crowding_lasts(sending: Sending, count: Int, at_header: Burst, timing: Timing) {
  require 1 <= count <= max_packet_size
  require not sending.burst_after(count, at_header, timing).is_crowded
  claim every fewer in 1..=count { not sending.burst_after(fewer, at_header, timing).is_crowded }

  if count > 1 { crowding_lasts(sending, count - 1, at_header, timing) }
}

proof fn stream_counts_hiccups(expected: Format?, timing: Timing, sendings: [Sending]) {
  spec hiccups = sendings.sum(sending => sending.hiccups(sending.format.size(), timing))

  claim hiccups >= 0 and last_burst(expected, timing, sendings).has_had_at_most(hiccups)

  if sendings.last() is some(last) {
    earlier = sendings[..sendings.size - 1]
    stream_counts_hiccups(expected, timing, earlier)
  }
}
