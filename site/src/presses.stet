// What a press on one of the facilitator's buttons is about.
import calls { Seen }

// Call this at the press, before any question, since a view's parameters follow the news while it
// waits. The server then refuses the call just if things aren't as they were here.
pub fn as_shown<T: Copy>(value: T) -> Seen<T> {
  // allow(unchecked-edit): seats and stages are meant to change as the facilitator watches.
  Seen.of(value)
}
