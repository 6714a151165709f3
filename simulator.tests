test "a device times its bytes by its pace" {
  var device = Device { format: :mouse }
  device.send(Packet { motion: Motion { dx: 3 } })
  device.rest(1s)
  device.send(Packet {})
  expect device.stream.map(timed => timed.byte) == [0x08, 3, 0, 0x08, 0, 0]
  expect device.stream.map(timed => timed.at.ms()) == [6, 7, 8, 1014, 1015, 1016]
}

test "a device refuses a packet that doesn't fit, with words that name its format" {
  var device = Device { format: :mouse }, refusal = ""
  device.send(Packet { motion: Motion { dx: 128 } }) catch problem { refusal = "{problem}" }
  expect refusal == "the packet doesn't fit the mouse format"
}

test "a hand moves slowly and fast, and clicks, in packets that fit" (seed: Int) {
  format = each(formats.built_in)
  var hand = Hand.new(seed), packets = List<Packet>()
  for _ in 0..3000 { packets.push(hand.next(format)) }
  expect packets.all(packet => format.can_carry(packet))
  expect packets.any(packet => packet.motion.dx.abs() > 40)
  expect packets.any(packet => packet.motion.dx.abs() < 3)
  expect packets.any(packet => packet.buttons.has(:left))
  expect packets.all(packet => not packet.buttons.has(:back) and not packet.buttons.has(:forward))
}
