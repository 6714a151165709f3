// Turns packets into events. Every event comes from here, so the rules about buttons hold whatever
// the rest of the decoder believes.

import ../formats { Button, Buttons, Format, Motion, Packet }
import ./distance { Distance }
import ./roster { Listed, Roster }

// Whether the decoder knows where the packets begin. It starts as lost.
pub type Alignment = sure | in_doubt | lost

pub type Event =
  | move(Motion)
  | press(Button)
  | release(Button)
  | alignment(Alignment)
  | format(Format)  // The device has turned out to use this format, and no longer the one before.

// Other packages couldn't print an event otherwise, since a format may hold a name.
pub Event is Shown {
  fn text(self) -> Text {
    match self {
      :move(motion) => "move({motion})"
      :press(button) => "press({button})"
      :release(button) => "release({button})"
      :alignment(alignment) => "alignment({alignment})"
      :format(format) => "format({format})"
    }
  }
}

pub type Reporter {
  // No other format may be announced.
  listed: ProofOnly<Roster>,

  // What the listener has been told. Only `emit` and `announce` change these.
  pub readonly alignment: Alignment = :lost,
  pub readonly format: Listed?,
  pub readonly down: Buttons = Buttons {},
  pub readonly moved: ProofOnly<Distance> = proof_only(Distance { dx: 0, dy: 0, scroll: 0 }),

  // Whether any button has been pressed in this stream.
  pub readonly has_pressed: Bool = false,

  // Whether a press of left or right is to be reported as the other, and whether the last one was.
  // A release goes by the second, so that it matches its press.
  pub readonly is_swapped: Bool = false,
  was_swapped: Bool = false,

  // The buttons of the last packet that was confirmed. Only a change from these is a press, so a
  // button that a loss released isn't clicked a second time. These and `lifted` are never swapped.
  pub readonly confirmed: Buttons = Buttons {},

  // The buttons that have been seen up in doubt. That counts if the alignment turns out to be
  // right, and is forgotten if it's lost, since those packets may have been misread.
  lifted: Buttons = Buttons {},
}
  claim every button: Button { not (@alignment is :lost and @down.has(button)) }
  claim every button: Button { @confirmed.has(button) or not @holds(button) }
  claim every button: Button { not (@lifted.has(button) and @holds(button)) }
  claim @alignment is :in_doubt or @lifted == Buttons {}

pub fn Reporter.new(format: Listed?, roster: Roster) -> Reporter {
  Reporter { listed: proof_only(roster), format }
}

pub fn Reporter.set_swapped(edit self, is_swapped: Bool) { @is_swapped = is_swapped }

// Says that the stream has ended, so the next press will be a first one.
pub fn Reporter.forget_presses(edit self) { @has_pressed = false }

pub fn Reporter.become_sure(edit self, format: Listed, roster: Roster, listener: fn(Event)) {
  proved require @reads_only(roster) and roster.has(format)
  claim @alignment is :sure and @format == format
  claim @moved == old @moved
  claim every button: Button { @is_barred(button) == (old self).is_barred(button) }

  @announce(format, roster, listener)
  if @alignment is :sure { return }
  @confirmed = Buttons { bits: @confirmed.bits & ~@lifted.bits }
  @lifted = Buttons {}
  @emit(:alignment(:sure), listener)
}

pub fn Reporter.doubt(edit self, listener: fn(Event)) {
  claim @alignment is :in_doubt
  claim @moved == old @moved
  claim every button: Button { @is_barred(button) == (old self).is_barred(button) }

  if @alignment is not :in_doubt { @emit(:alignment(:in_doubt), listener) }
}

pub fn Reporter.lose(edit self, listener: fn(Event)) {
  claim @alignment is :lost
  claim @moved == old @moved
  claim every button: Button { @is_barred(button) == (old @confirmed).has(button) }

  if @alignment is :lost { return }
  @lifted = Buttons {}
  @release_all_but(Buttons {}, listener)
  @emit(:alignment(:lost), listener)
}

// Whether being sure of these packets would count any button as having gone down or come up.
pub fn Reporter.would_change_buttons(self, packets: [Packet]) -> Bool {
  @lifted != Buttons {} or packets.any(packet => packet.buttons != @confirmed)
}

// How many of these packets come before the first that would press a button, if they were sure.
pub fn Reporter.count_before_press(self, packets: [Packet]) -> Size {
  claim result <= packets.size

  var before = all_but(@confirmed, @lifted)
  for index, packet in packets {
    if all_but(packet.buttons, before) != Buttons {} { return index }
    before = packet.buttons
  }

  packets.size
}

// Reports a packet's movement and then its buttons. Unless the alignment is sure, it presses none.
pub fn Reporter.report(edit self, packet: Packet, listener: fn(Event)) {
  proved require @alignment is not :lost
  claim @alignment == old @alignment and @moved == (old @moved).after(packet.motion)
  claim every button: Button {
    is_new = @alignment is :sure and not (old @confirmed).has(button)
    may_stay = (old self).holds(button) and not (old self).gives_way(button, packet.buttons)
    @holds(button) == (packet.buttons.has(button) and (is_new or may_stay))
  }

  // A press goes by the swap as it is now, and a button that stays down keeps its name.
  claim every button: Button {
    is_swapped = if (old self).holds(button) { old @was_swapped } else { @is_swapped }
    if @holds(button) { name_of(button, @was_swapped) == name_of(button, is_swapped) }
  }

  claim @was_swapped == old @was_swapped or @was_swapped == @is_swapped

  // Doubt never costs a button that's still down. Only a loss bars one, until it's seen up, or else
  // a press that takes its name.
  claim every button: Button {
    is_barred = (old self).is_barred(button) or (old self).gives_way(button, packet.buttons)
    stays_barred = is_barred and packet.buttons.has(button)
    @is_barred(button) == stays_barred
      and if @alignment is :sure {
        @holds(button) == (packet.buttons.has(button) and not stays_barred)
      }
  }

  if packet.motion != Motion {} { @emit(:move(packet.motion), listener) }
  if packet.buttons == @confirmed { return }

  @release_all_but(swap_if(@was_swapped, packet.buttons), listener)
  prove every button: Button {
    @holds(button) == ((old self).holds(button) and packet.buttons.has(button))
  }

  if @alignment is :sure {
    @confirm(packet.buttons, listener)
  } else {
    @lifted = union(@lifted, all_but(@confirmed, packet.buttons))
  }
}

// Presses the buttons that weren't in the last packet that was confirmed.
fn Reporter.confirm(edit self, buttons: Buttons, listener: fn(Event)) {
  proved require @alignment is :sure
  proved require every button: Button { buttons.has(button) or not @holds(button) }
  claim @confirmed == buttons and @moved == old @moved and @alignment is :sure
  claim every button: Button {
    is_new = buttons.has(button) and not (old @confirmed).has(button)
    stays = (old self).holds(button) and not (old self).gives_way(button, buttons)
    @holds(button) == (is_new or stays)
      and if is_new {
        name_of(button, @was_swapped) == name_of(button, @is_swapped)
      }
      and if stays {
        name_of(button, @was_swapped) == name_of(button, old @was_swapped)
      }
  }

  claim @was_swapped == old @was_swapped or @was_swapped == @is_swapped

  pressed = swap_if(@is_swapped, all_but(buttons, @confirmed))
  @confirmed = buttons
  if pressed == Buttons {} { return }
  if @was_swapped != @is_swapped and (pressed.has(:left) or pressed.has(:right)) {
    // If the other of the two is still down, it has the name that this press needs.
    @release_all_but(@down.minus(:left).minus(:right), listener)
    @was_swapped = @is_swapped
  }

  @press_all(pressed, listener)
}

fn union(buttons: Buttons, others: Buttons) -> Buttons {
  claim every button: Button {
    result.has(button) == (buttons.has(button) or others.has(button))
  }

  Buttons { bits: buttons.bits | others.bits }
}

fn all_but(buttons: Buttons, others: Buttons) -> Buttons {
  claim every button: Button {
    result.has(button) == (buttons.has(button) and not others.has(button))
  }

  Buttons { bits: buttons.bits & ~others.bits }
}

fn swap_if(is_swapped: Bool, buttons: Buttons) -> Buttons {
  claim every button: Button {
    result.has(button) == buttons.has(name_of(button, is_swapped))
  }

  if not is_swapped or buttons.has(:left) == buttons.has(:right) { return buttons }
  Buttons { bits: buttons.bits ^ (Button.left.bit | Button.right.bit) }
}

// Tells the listener of the format, unless it's the one that it knows.
pub fn Reporter.announce(edit self, format: Listed, roster: Roster, listener: fn(Event)) {
  proved require @reads_only(roster) and roster.has(format)

  if @format?.row == format.row { return }
  @format = format
  @emit(:format(roster.format(format)), listener)
}

fn Reporter.press_all(edit self, buttons: Buttons, listener: fn(Event)) {
  proved require every button: Button {
    if buttons.has(button) { @may_emit(:press(button)) }
  }

  claim every button: Button {
    @down.has(button) == ((old @down).has(button) or buttons.has(button))
  }

  claim @moved == old @moved and @alignment == old @alignment

  for button in Button.all {
    if buttons.has(button) { @emit(:press(button), listener) }
  }
}

fn Reporter.release_all_but(edit self, kept: Buttons, listener: fn(Event)) {
  claim every button: Button {
    @down.has(button) == ((old @down).has(button) and kept.has(button))
  }

  claim @moved == old @moved and @alignment == old @alignment

  for button in Button.all {
    if @down.has(button) and not kept.has(button) { @emit(:release(button), listener) }
  }
}

// Every event goes through here, so every caller has to prove that the listener may be told of it.
fn Reporter.emit(edit self, event: Event, listener: fn(Event)) {
  proved require @may_emit(event)

  match event {
    :move(motion) => @moved = proof_only(@moved.after(motion))
    :press(button) => (@down, @has_pressed) = (@down.plus(button), true)
    :release(button) => @down = @down.minus(button)
    :alignment(alignment) => @alignment = alignment
    :format(_) => {}
  }

  listener(event)
}

// What the listener calls the device's button, and the other way around.
spec fn name_of(button: Button, is_swapped: Bool) -> Button {
  match button {
    :left if is_swapped => :right
    :right if is_swapped => :left
    else => button
  }
}

// Whether the device's button is down for the listener, under either name.
spec fn Reporter.holds(self, button: Button) -> Bool { @down.has(name_of(button, @was_swapped)) }

// Whether a packet with these buttons presses another under the name that this one is down by. That
// takes a change of the swap since this one was pressed.
spec fn Reporter.gives_way(self, button: Button, buttons: Buttons) -> Bool {
  other = name_of(name_of(button, @was_swapped), @is_swapped)
  @holds(button)
    and other != button
    and @alignment is :sure
    and buttons.has(other)
    and not @confirmed.has(other)
}

// Whether the device's button has to be seen up before it can be pressed.
pub spec fn Reporter.is_barred(self, button: Button) -> Bool {
  @confirmed.has(button) and not @holds(button) and not @lifted.has(button)
}

pub spec fn Reporter.reads_only(self, roster: Roster) -> Bool {
  identical(@listed, roster) and if @format is some(format) { roster.has(format) }
}

spec fn Reporter.may_emit(self, event: Event) -> Bool {
  match event {
    :press(button) => {
      own = name_of(button, @is_swapped)
      @alignment is :sure
        and @confirmed.has(own)
        and not @down.has(button)
        and name_of(own, @was_swapped) == button
    }
    :release(button) => @down.has(button)
    :alignment(:lost) => @lifted == Buttons {} and every button: Button { not @down.has(button) }
    :alignment(:sure) => @lifted == Buttons {}
    :move(_) => @alignment is not :lost
    :alignment(:in_doubt) => true
    :format(format) => @listed.lists(format)
  }
}
