// The ownership policies, which differ in when a ticket waits for its owner.
import ./calendar { Minute }
import ./staff { Person }

pub table Policy | title: Str       | meaning: Str {
  one_owner      | "one-owner"      | "whoever takes a ticket keeps it"
  rescue         | "rescue"         | "handed on if its owner won't be back in time for the promise"
  follow_the_sun | "follow-the-sun" | "handed on whenever its owner is off shift"
  shared_queue   | "shared-queue"   | "never waits for its owner if someone else is free"
}

pub Policy is Shown {
  fn text(self) -> Text { @title }
}

// Whether a ticket that needs work waits for its owner, or goes to the shared queue. `start_by` is
// when work has to start for a reply of the usual length to be on time.
pub fn Policy.waits_for(self, owner: Person, now: Minute, start_by: Minute) -> Bool {
  match self {
    :one_owner => true
    :rescue => owner.is_on_shift(now) or owner.workday.start <= start_by
    :follow_the_sun => owner.is_on_shift(now)
    :shared_queue => false
  }
}
