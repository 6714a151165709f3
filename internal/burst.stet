// Where the short pauses have fallen in a burst, which only claims use. A hiccup is a short pause
// inside a packet.

// Three hiccups within this many bytes may be taken for a lost byte.
const crowded_span = 24

// This isn't taken from the decoder, so that a slip there can't change what its claims cover.
const longest_packet = 6

// A stroke that's missing its start has its first pause within this many bytes, since it opens with
// less than a whole packet.
const opening_span = longest_packet

// With this many bytes, such a stroke has got past its opening and two whole packets to its third
// pause, which shows its format.
const very_short_span = opening_span + 2 * longest_packet

// A position is the number of bytes that came before the pause. The first two are made up, and too
// early to matter.
pub spec data Burst {
  is_new_format: Bool,
  size: Int = 0,
  last_hiccup: Int = -crowded_span,
  earlier_hiccup: Int = -crowded_span,
  is_crowded: Bool = false,
  has_early_hiccup: Bool = false,
  has_pause_between_packets: Bool = false,
}

pub spec fn Burst.after(self, follows_pause: Bool, is_header: Bool) -> Burst {
  longer = Burst { ..self, size: @size + 1 }
  if not follows_pause or @size == 0 { return longer }
  if is_header { return Burst { ..longer, has_pause_between_packets: true } }

  Burst {
    ..longer,
    last_hiccup: @size,
    earlier_hiccup: @last_hiccup,
    is_crowded: @is_crowded or @size - @earlier_hiccup < crowded_span,
    has_early_hiccup: @has_early_hiccup or @size < opening_span,
  }
}

// How many of the last two hiccups were just before one of the last `count` bytes.
pub spec fn Burst.hiccups_in_last(self, count: Int) -> Int {
  Int(@last_hiccup >= @size - count) + Int(@earlier_hiccup >= @size - count)
}

pub spec fn Burst.has_had_at_most(self, hiccups: Int) -> Bool {
  @size >= 0
    and (hiccups >= 1 or (@last_hiccup == -crowded_span and not @has_early_hiccup))
    and (hiccups >= 2 or @earlier_hiccup == -crowded_span)
    and (hiccups >= 3 or not @is_crowded)
}

// Whether a burst that ends here could also be a short stroke that's missing its start. README.md
// calls this the very short stroke.
pub spec fn Burst.could_be_damaged(self) -> Bool {
  @is_new_format
    and @size < very_short_span
    and @has_early_hiccup
    and not @has_pause_between_packets
}
