// Exact totals of movement, which only claims use.

import ../formats { Motion, Packet }

pub spec data Distance { dx: Int, dy: Int, scroll: Int }

pub spec fn Distance.of(packets: [Packet]) -> Distance {
  Distance {
    dx: packets.sum(packet => packet.motion.dx),
    dy: packets.sum(packet => packet.motion.dy),
    scroll: packets.sum(packet => packet.motion.scroll),
  }
}

pub spec fn Distance.plus(self, other: Distance) -> Distance {
  Distance { dx: @dx + other.dx, dy: @dy + other.dy, scroll: @scroll + other.scroll }
}

pub spec fn Distance.after(self, motion: Motion) -> Distance {
  Distance { dx: @dx + motion.dx, dy: @dy + motion.dy, scroll: @scroll + motion.scroll }
}
