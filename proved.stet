// This file is only here for its proofs, and the package's users can't import it. Its claims aren't
// on the decoder's own methods, because there they would bind each user's listener too.
import ./formats { Format }
import ./realigner { Decoder, Timing }

pub type Call = push(u8, Duration) | tick(Duration) | finish

pub fn make_any_calls(expected: Format?, timing: Timing, calls: [Call]) {
  claim never panics
  claim never allocates
  claim terminates

  var decoder = Decoder.new(expected, timing)
  for call in calls {
    match call {
      :push(byte, at) => decoder.push(byte, at, _ => {}) catch _ {}
      :tick(now) => decoder.tick(now, _ => {})
      :finish => decoder.finish(_ => {})
    }
  }
}
