// Turns packets into events. Every event comes from here, so the rules about buttons hold whatever
// the rest of the decoder believes.

import ../formats { Button, Buttons, Format, Motion, Packet }

// Whether the decoder knows where the packets begin. It starts as lost.
pub type Alignment = sure | in_doubt | lost

pub type Event =
  | move(Motion)
  | press(Button)
  | release(Button)
  | alignment(Alignment)
  | format(Format)  // The device has turned out to use this format, and no longer the one before.

pub type Reporter {
  pub readonly alignment: Alignment = :lost,
  pub readonly format: Format?,

  // The buttons that the listener has been told are down.
  down: Buttons = Buttons {},

  // The buttons of the last packet that was confirmed. Only a change from these is a press, so a
  // button that was released in doubt isn't clicked a second time.
  pub readonly confirmed: Buttons = Buttons {},
}

pub fn Reporter.new(format: Format?) -> Reporter { Reporter { format } }

pub fn Reporter.become_sure(edit self, format: Format, listener: fn(Event)) {
  if @format != format {
    @format = format
    listener(:format(format))
  }

  @align(:sure, listener)
}

pub fn Reporter.doubt(edit self, listener: fn(Event)) { @align(:in_doubt, listener) }

pub fn Reporter.lose(edit self, listener: fn(Event)) {
  @release_all_but(Buttons {}, listener)
  @align(:lost, listener)
}

// Reports a packet's movement and then its buttons. Unless the alignment is sure, it presses none.
pub fn Reporter.report(edit self, packet: Packet, listener: fn(Event)) {
  if packet.motion != Motion {} { listener(:move(packet.motion)) }
  if packet.buttons != @down { @release_all_but(packet.buttons, listener) }
  if @alignment is not :sure or packet.buttons == @confirmed { return }

  for button in Button.all {
    if packet.buttons.has(button) and not @confirmed.has(button) {
      @down = @down.plus(button)
      listener(:press(button))
    }
  }

  @confirmed = packet.buttons
}

fn Reporter.release_all_but(edit self, kept: Buttons, listener: fn(Event)) {
  for button in Button.all {
    if @down.has(button) and not kept.has(button) {
      @down = @down.minus(button)
      listener(:release(button))
    }
  }
}

fn Reporter.align(edit self, alignment: Alignment, listener: fn(Event)) {
  if @alignment == alignment { return }
  @alignment = alignment
  listener(:alignment(alignment))
}
