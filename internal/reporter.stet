// Turns packets into events. Every event comes from here, so the rules about buttons hold whatever
// the rest of the decoder believes.

import ../formats { Button, Buttons, Format, Motion, Packet }

// Whether the decoder knows where the packets begin. It starts as lost.
pub type Alignment = sure | in_doubt | lost

pub type Event =
  | move(Motion)
  | press(Button)
  | release(Button)
  | alignment(Alignment)
  | format(Format)  // The device has turned out to use this format, and no longer the one before.

// The most packets that the decoder holds back, and so the most that one call can report.
pub const max_held = 8

// A move, and a change in each button.
pub const events_per_packet = 6

// Two changes of alignment, one of format, and the release of each button.
const max_events = max_held * events_per_packet + 8

pub type Reporter {
  pub readonly alignment: Alignment = :lost,
  pub readonly format: Format?,

  // The buttons that the listener has been told are down.
  down: Buttons = Buttons {},

  // The buttons of the last packet that was confirmed. Only a change from these is a press, so a
  // button that was released in doubt isn't clicked a second time.
  confirmed: Buttons = Buttons {},

  // The events since `clear`.
  queue: [Event; max_events] = [:alignment(:lost); max_events],
  pub readonly count: Size = 0,
} where count <= max_events

pub fn Reporter.new(format: Format?) -> Reporter { Reporter { format } }

pub fn Reporter.events(self) -> [Event] { @queue[..@count] }

pub fn Reporter.clear(edit self) { @count = 0 }

pub fn Reporter.become_sure(edit self, format: Format) {
  if @format != format {
    @format = format
    @emit(:format(format))
  }

  @align(:sure)
}

pub fn Reporter.doubt(edit self) { @align(:in_doubt) }

pub fn Reporter.lose(edit self) {
  @release_all_but(Buttons {})
  @align(:lost)
}

// Reports a packet's movement and then its buttons. Unless the alignment is sure, it presses none.
pub fn Reporter.report(edit self, packet: Packet) {
  if packet.motion != Motion {} { @emit(:move(packet.motion)) }
  if packet.buttons != @down { @release_all_but(packet.buttons) }
  if @alignment is not :sure or packet.buttons == @confirmed { return }

  for button in Button.all {
    if packet.buttons.has(button) and not @confirmed.has(button) {
      @down = @down.plus(button)
      @emit(:press(button))
    }
  }

  @confirmed = packet.buttons
}

fn Reporter.release_all_but(edit self, kept: Buttons) {
  for button in Button.all {
    if @down.has(button) and not kept.has(button) {
      @down = @down.minus(button)
      @emit(:release(button))
    }
  }
}

fn Reporter.align(edit self, alignment: Alignment) {
  if @alignment == alignment { return }
  @alignment = alignment
  @emit(:alignment(alignment))
}

fn Reporter.emit(edit self, event: Event) {
  require @count < max_events

  @queue[@count] = event
  @count += 1
}
