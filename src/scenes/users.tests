// Signing up and signing in. Scenes get their users from `joined` and `join_by_form`.
import test_tabs { BrowserTab }
import server/scenarios {
  Checkpoint, Reply, TestClient, anonymous, as_user, becomes_true, checkpoint, last_as_reply,
}
import ../account

// `Server.FILE.NAME(…)` makes the call that the page would. A client's `send` sends it and returns
// the result, or fails as it would on the page. `post_call` returns the whole reply.
pub fn joined(name: Str) -> TestClient { joined_as(name, name) }

// `login` is their email address, or just its first part if that's at example.com.
pub fn joined_as(login: Str, name: Str) -> TestClient {
  since = checkpoint()
  expect post_join(login, name, none).status() == 200
  as_user(login).with_login(post_join(login, name, mailed_code(login, since)))
}

pub fn post_join(login: Str, name: Str, code: Text?) -> Reply {
  anonymous().post_call(Server.account.join(name, address_of(login), "a-password", code))
}

fn address_of(login: Str) -> Text {
  if login.has('@') { login } else { "{login}@example.com" }
}

// Returns the code in the newest mail to them, which starts with that or with a link that ends in
// it.
pub fn mailed_code(login: Str, since: Checkpoint) -> Text {
  // Mail spells an address differently if it isn't ASCII, so then any mail will do.
  to_them: Text = if login.bytes.is_ascii() {
    "MAIL {address_of(login).lower_ascii()}"
  } else {
    "MAIL"
  }

  expect becomes_true(20s, () => not since.outgoing_calls(to_them).is_empty())
  line = copy last_as_reply(since.outgoing_calls(to_them)).body.lines()[0]
  Text(line.cut('#').1 else line)
}

pub fn join_by_form(tab: BrowserTab, name: Str) {
  tab.click("Create an account")
  tab.type("Email", "{name}@example.com")
  tab.type("Name", name)
  tab.type("Password", "a-password")
  since = checkpoint()
  tab.click("Join")
  tab.type("Code", mailed_code(name, since))
  tab.click("Join")
}

pub fn sign_in_by_form(tab: BrowserTab, name: Str, password: Str) {
  tab.type("Email", "{name}@example.com")
  tab.type("Password", password)
  tab.click("Sign in")
}
