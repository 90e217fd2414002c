// A payment from one person to another, as it's saved.
import time
import ./cost { Amount }

// Only a confirmed payment counts. A canceled one is kept, since it's one of its recorder's 500.
pub type Stage = unconfirmed | confirmed | canceled

// The people are user ids, and `day` is when it was recorded.
pub data Payment {
  id: Text,
  sender: Text,
  receiver: Text,
  amount: Amount,
  recorder: Text,
  day: time.Date,
  stage: Stage,
}

pub fn Payment.awaits(self, person: Str) -> Bool { @stage is :unconfirmed and @receiver == person }

pub fn Payment.involves(self, person: Str) -> Bool { @sender == person or @receiver == person }
