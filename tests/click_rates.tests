// How often a simulated mouse's clicks are false or missed. These are the figures in README.md.
import formats { Button, Buttons, Format }
import random
import realigner { Decoder }
import simulator { Device, Hand, Pace }
import ./support/helpers { feed, presses_in, timed, untimed }

data Clicks { losses: Int = 0, made: Int = 0, reported: Int = 0, wrong: Int = 0 }

// False presses are rare and come in bunches, so it takes this long a run to measure them.
// A press is wrong if it comes twice, or for a button that's been up for longer than any delay.
fn clicks_of_mouse(pace: Pace, loss: F64) -> Clicks {
  var device = Device { format: :mouse, pace }, hand = Hand.new(1), rng = random.new(2)
  var decoder = Decoder.new(), clicks = Clicks {}, held = Buttons {}
  var owed = [0; 5], last_down = [0; 5]
  for index in 0..3_000_000 {
    packet = hand.next(:mouse)
    for number, button in Button.all {
      is_pressed = packet.buttons.has(button) and not held.has(button)
      clicks.made += Int(is_pressed)
      owed[number] += Int(is_pressed)
      if packet.buttons.has(button) { last_down[number] = index }
      if index - last_down[number] > 16 { owed[number] = 0 }
    }

    held = packet.buttons
    device.send(packet)
    received = replace(edit device.stream, []).filter(_ => not rng.chance(loss))
    clicks.losses += Format.mouse.size() - received.size
    for button in presses_in(feed(edit decoder, received)) {
      clicks.reported += 1
      if owed[Int(button)] == 0 { clicks.wrong += 1 } else { owed[Int(button)] -= 1 }
    }
  }

  clicks
}

test "with pauses and 1% of bytes lost, under one loss in a thousand clicks" {
  set_time_limit(120s)
  clicks = clicks_of_mouse(timed, loss: 0.01)
  expect 1000 * clicks.wrong < clicks.losses and 100 * clicks.reported > 97 * clicks.made
}

test "without pauses and with 1% of bytes lost, under 2.5 losses in a thousand click" {
  set_time_limit(120s)
  clicks = clicks_of_mouse(untimed, loss: 0.01)
  expect 2000 * clicks.wrong < 5 * clicks.losses and 100 * clicks.reported > 80 * clicks.made
}

test "without pauses or losses, under 9% of a mouse's clicks are missed" {
  set_time_limit(120s)
  clicks = clicks_of_mouse(untimed, loss: 0.0)
  expect clicks.wrong == 0 and 100 * clicks.reported > 91 * clicks.made
}
