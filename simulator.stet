// Simulated mice and touchpads, and a hand to move them.

pub module

import random
import ./formats { Button, Buttons, Format, Motion, Packet }

pub data TimedByte { byte: u8, at: Duration }

// The time before each byte. If the two are equal, timing says nothing about where packets begin.
pub data Pace { within_packet: Duration = 1ms, between_packets: Duration = 6ms }

// Records all that a device sends. To lose a byte, remove it from the stream.
pub data Device {
  format: Format,
  pace: Pace = Pace {},
  stream: List<TimedByte> = [],
  now: Duration = 0s,
}

pub fn Device.send(edit self, packet: Packet) fails formats.DoesNotFit {
  for offset, byte in @format.encode(packet) {
    @now += if offset == 0 { @pace.between_packets } else { @pace.within_packet }
    @stream.push(TimedByte { byte, at: @now })
  }
}

pub fn Device.rest(edit self, time: Duration) { @now += time }

// Makes strokes that speed up and slow down smoothly, and now and then clicks, drags or scrolls.
pub type Hand { rng: random.Rng, x: Axis, y: Axis, pressure: Axis, buttons: Buttons }

// A value that drifts toward its goal.
type Axis { value: i8 = 0, goal: i8 = 0 }

// The same seed always makes the same movements.
pub fn Hand.new(seed: Int) -> Hand {
  Hand { rng: random.new(seed), x: Axis {}, y: Axis {}, pressure: Axis {}, buttons: Buttons {} }
}

// Returns the next packet, which has only what the format can carry.
pub fn Hand.next(edit self, format: Format) -> Packet {
  if @rng.below(25) == 0 { @begin_stroke() }
  if @rng.below(15) == 0 { @click() }
  @x.drift()
  @y.drift()
  @pressure.drift()

  scroll = if format.has_scroll() and @rng.below(12) == 0 { i8(@rng.between(-2, 2)) } else { 0 }
  gain: i16 = if format is :fine_touchpad { 4 } else { 1 }
  motion = Motion { dx: @jitter(@x.value * gain), dy: @jitter(@y.value * gain), scroll }
  pressure = if format.has_pressure() { u8(@pressure.value) } else { 0 }
  packet = Packet { motion, buttons: @buttons, pressure }
  if format is :described(layout) { layout.nearest(packet) } else { packet }
}

fn Hand.begin_stroke(edit self) {
  top_speed = [3, 12, 40, 120][@rng.below(4)]
  @x.goal = i8(@rng.between(-top_speed, top_speed))
  @y.goal = i8(@rng.between(-top_speed, top_speed))
  @pressure.goal = i8(@rng.between(5, 120))
}

// The hand never touches the side buttons, so a press of one of those is sure to be false.
fn Hand.click(edit self) {
  button: Button = [Button.left, :left, :right, :middle][@rng.below(4)]
  @buttons = if @buttons == Buttons {} { Buttons.of([button]) } else { Buttons {} }
}

fn Hand.jitter(edit self, speed: i16) -> i16 { speed + i16(@rng.between(-1, 1)) }

fn Axis.drift(edit self) {
  distance = Int(@goal) - @value
  @value = i8(@value + distance / 6 + distance.sign())
}
