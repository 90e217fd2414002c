// Has someone confirm again if the figures on their screen change.
import calls { Seen }

const double_press_time = 500ms

// After `offered` changes, one press fails with `message`, and the next one runs `on.confirm`.
// `calls.deciding_on` isn't enough, since it lets through a change that comes with a sign-in.
//
// `offered` is none while there's nothing to confirm. Start this in the screen itself, since a view
// that comes and goes with the offer would forget the earlier figures.
pub helper confirming<T: Owned + Copy + Equal>(offered: T?, message: Str, on.confirm: Seen<T>) {
  // The first figures that the screen offered.
  pub var opening = offered

  // Those, or the figures as they were when a press was last stopped.
  var known = offered
  live latest = offered

  // The server stopped a press for a change that hasn't arrived yet, so that won't stop another.
  var is_behind = false

  task catch_up {
    restart on @latest

    if @opening is none { @opening = @latest }
    if @known is none or @is_behind { accept_latest() }
    @is_behind = false
  }

  pub fn press() {
    if @known != @latest {
      await sleep(double_press_time)  // so that a double click doesn't count as confirming again
      ask_again()
    }

    figures = @known else return

    // allow(unchecked-edit): a refresh never changes `known`.
    await on.confirm(Seen.of(figures)) catch refusal {
      if refusal.code != "changed_elsewhere" { fail refusal }
      @is_behind = @known == @latest
      ask_again()
    }
  }

  fn ask_again() {
    accept_latest()
    fail calls.invalid(message)
  }

  fn accept_latest() {
    if @latest is not none { @known = @latest }
  }
}
