// Keeps rule 4 on the page: if the figures on someone's screen change, they confirm again.
import calls { Seen }

const double_press_time = 500ms

// The figures that the person is taken to know. A press is only sent while the screen offers those.
type Known<T: Owned + Copy + Equal> =
  // The screen has yet to offer any figures.
  | nothing
  // These are the first that it offered, or those that it had when a press was last stopped.
  | seen(T)
  // The server refused these, for a change that hasn't reached the screen. That change has stopped
  // its one press, so it won't stop another when it comes.
  | outdated(T)

fn Known.figures(self) -> T? {
  match self {
    :nothing => none
    :seen(figures) | :outdated(figures) => figures
  }
}

// The screen's figures have changed to `offered`, which is none if it has nothing to confirm.
fn Known.after_change(self, offered: T?) -> Known<T> {
  match (self, offered) {
    (:nothing | :outdated(_), some(figures)) => :seen(figures)
    (:outdated(figures), none) => :seen(figures)
    (:nothing, none) | (:seen(_), _) => self
  }
}

// A press was stopped, and they've been told to look again at what's `offered`.
fn Known.after_stop(self, offered: T?) -> Known<T> {
  if offered is some(figures) { :seen(figures) } else { self }
}

// The same, but it was the server that stopped it, so the screen may not show why yet.
fn Known.after_refusal(self, offered: T?) -> Known<T> {
  if offered is some(figures) and @figures() == offered {
    :outdated(figures)
  } else {
    @after_stop(offered)
  }
}

// After `offered` changes, one press fails with `message`, and the next one runs `on.confirm`.
// `calls.deciding_on` isn't enough, since it lets through a change that comes with a sign-in.
//
// `offered` is none while there's nothing to confirm. Start this in the screen itself, since a view
// that comes and goes with the offer would forget the earlier figures.
pub helper confirming<T: Owned + Copy + Equal>(offered: T?, message: Str, on.confirm: Seen<T>) {
  // The first figures that the screen offered. They're only for showing, and decide nothing.
  pub var opening = offered
  var known = Known<T>.nothing.after_change(offered)

  // Unlike the parameter, this is up to date after an `await`.
  live latest = offered

  task follow {
    restart on @latest

    if @opening is none { @opening = @latest }
    @known = @known.after_change(@latest)
  }

  pub fn press() {
    if @known.figures() != @latest {
      await sleep(double_press_time)  // so that a double click doesn't count as confirming again
      @known = @known.after_stop(@latest)
      fail calls.invalid(message)
    }

    figures = @known.figures() else return

    // allow(unchecked-edit): a refresh never changes figures that are `:seen`.
    await on.confirm(Seen.of(figures)) catch refusal {
      if refusal.code != "changed_elsewhere" { fail refusal }
      @known = @known.after_refusal(@latest)
      fail calls.invalid(message)
    }
  }
}
