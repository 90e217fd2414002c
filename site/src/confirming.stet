// Has someone confirm again if the figures on their screen change.
import calls { Seen }

const double_press_time = 500ms

// After `shown` changes, one press fails with `message`, and the next one runs `on.confirm`.
// `calls.deciding_on` isn't enough, since it lets through a change that comes with a sign-in.
pub helper confirming<T: Owned + Copy + Equal>(shown: T, message: Str, on.confirm: Seen<T>) {
  // The figures as they were when the screen opened, or when a press was last stopped.
  var known = shown
  live latest = shown

  // The server stopped a press for a change that hasn't arrived yet, so that won't stop another.
  var is_behind = false

  task catch_up {
    restart on @latest

    if @is_behind { @known = @latest }
    @is_behind = false
  }

  pub fn press() {
    if @known != @latest {
      await sleep(double_press_time)  // so that a double click doesn't count as confirming again
      ask_again()
    }

    // allow(unchecked-edit): a refresh never changes `known`.
    await on.confirm(Seen.of(@known)) catch refusal {
      if refusal.code != "changed_elsewhere" { fail refusal }
      @is_behind = @known == @latest
      ask_again()
    }
  }

  fn ask_again() {
    @known = @latest
    fail calls.invalid(message)
  }
}
