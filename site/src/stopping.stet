// Stops a form once if what it's about has changed since it was opened.
import calls { CallError, Seen }

// Pass `seen` to a mutation that checks it, and pass its failure to `note_refusal`. It stays as it
// was until the server has refused it. `calls.deciding_on` won't do for a form, since it also moves
// on when the person saves something else, or signs in again.
pub helper once_on_change<T: Owned + Copy + Equal>(shown: T) {
  var last_seen = copy shown
  var stops = 0

  // allow(unchecked-edit): no refresh changes `last_seen`
  pub live seen = Seen.of(@last_seen)

  // When a refusal is caught, `shown` doesn't yet have what came with it. A task sees what's drawn.
  task catch_up {
    restart on @stops

    if @stops > 0 { @last_seen = shown }
  }

  pub fn note_refusal(error: CallError) {
    if error.code == "changed_elsewhere" { @stops += 1 }
  }
}
