// Turns packets into events. Every event comes from here, so the rules about buttons hold whatever
// the rest of the decoder believes.

import ../formats { Button, Buttons, Format, Motion, Packet }
import ./distance { Distance }

// Whether the decoder knows where the packets begin. It starts as lost.
pub type Alignment = sure | in_doubt | lost

pub type Event =
  | move(Motion)
  | press(Button)
  | release(Button)
  | alignment(Alignment)
  | format(Format)  // The device has turned out to use this format, and no longer the one before.

pub type Reporter {
  // What the listener has been told. Only `emit` changes these.
  pub readonly alignment: Alignment = :lost,
  pub readonly format: Format?,
  pub readonly down: Buttons = Buttons {},
  pub readonly moved: ProofOnly<Distance> = proof_only(Distance { dx: 0, dy: 0, scroll: 0 }),

  // The buttons of the last packet that was confirmed. Only a change from these is a press, so a
  // button that was released in doubt isn't clicked a second time.
  pub readonly confirmed: Buttons = Buttons {},
}
  claim every button: Button { not (@alignment is :lost and @down.has(button)) }
  claim every button: Button { @confirmed.has(button) or not @down.has(button) }

pub fn Reporter.new(format: Format?) -> Reporter { Reporter { format } }

pub fn Reporter.become_sure(edit self, format: Format, listener: fn(Event)) {
  claim @alignment is :sure and @format == format
  claim @moved == old @moved

  if @format != format { @emit(:format(format), listener) }
  if @alignment is not :sure { @emit(:alignment(:sure), listener) }
}

pub fn Reporter.doubt(edit self, listener: fn(Event)) {
  claim @alignment is :in_doubt
  claim @moved == old @moved

  if @alignment is not :in_doubt { @emit(:alignment(:in_doubt), listener) }
}

pub fn Reporter.lose(edit self, listener: fn(Event)) {
  claim @alignment is :lost
  claim @moved == old @moved

  if @alignment is :lost { return }
  @release_all_but(Buttons {}, listener)
  @emit(:alignment(:lost), listener)
}

// Reports a packet's movement and then its buttons. Unless the alignment is sure, it presses none.
pub fn Reporter.report(edit self, packet: Packet, listener: fn(Event)) {
  claim @alignment == old @alignment and @moved == (old @moved).after(packet.motion)
  claim every button: Button {
    is_new = @alignment is :sure and not (old @confirmed).has(button)
    @down.has(button) == (packet.buttons.has(button) and (is_new or (old @down).has(button)))
  }

  if packet.motion != Motion {} { @emit(:move(packet.motion), listener) }
  if packet.buttons != @down { @release_all_but(packet.buttons, listener) }
  if @alignment is not :sure or packet.buttons == @confirmed { return }

  before = replace(edit @confirmed, packet.buttons)
  for button in Button.all {
    if packet.buttons.has(button) and not before.has(button) { @emit(:press(button), listener) }
  }
}

fn Reporter.release_all_but(edit self, kept: Buttons, listener: fn(Event)) {
  claim every button: Button {
    @down.has(button) == ((old @down).has(button) and kept.has(button))
  }

  claim @moved == old @moved

  for button in Button.all {
    if @down.has(button) and not kept.has(button) { @emit(:release(button), listener) }
  }
}

// Every event goes through here, so every caller has to prove that the listener may be told of it.
fn Reporter.emit(edit self, event: Event, listener: fn(Event)) {
  proved require @may_emit(event)

  match event {
    :move(motion) => @moved = proof_only(@moved.after(motion))
    :press(button) => @down = @down.plus(button)
    :release(button) => @down = @down.minus(button)
    :alignment(alignment) => @alignment = alignment
    :format(format) => @format = format
  }

  listener(event)
}

spec fn Reporter.may_emit(self, event: Event) -> Bool {
  match event {
    :press(button) => @alignment is :sure and @confirmed.has(button) and not @down.has(button)
    :release(button) => @down.has(button)
    :alignment(:lost) => every button: Button { not @down.has(button) }
    :move(_) | :alignment(_) | :format(_) => true
  }
}
