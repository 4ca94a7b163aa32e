// Whether a home has heard the current version of a bulletin.

import ./message { Message, Report, Version, receipt }

// How a message bears on one home.
pub type Route =
  | own          // It went to one of the home's guardians, at an address that the home has on file.
  | placeholder  // It went to one of them, at an address that this home and too many others list.
  | unlisted     // It went to one of them, at an address that the home doesn't list.
  | shared       // It went to someone else, at an address that this home has on file too.

pub data Attempt { message: Message, route: Route }
pub data Receipt { attempt: Attempt, report: Report }
pub type Standing = missed | outdated(Receipt) | reached(Receipt)

// The home's own message brought it the current version, and every other version that may have
// reached the home came strictly earlier.
pub spec fn is_last_word(attempt: Attempt, attempts: [Attempt], current: Version) -> Bool {
  attempt.route is :own
    and attempt.message.version == current
    and receipt(attempt.message.reports) is some(heard)
    and every other in attempts {
      if other.message.version != current and receipt(other.message.reports) is some(stale) {
        stale.at < heard.at
      }
    }
}

spec fn is_among(found: Receipt, attempts: [Attempt]) -> Bool {
  attempts.has(found.attempt) and receipt(found.attempt.message.reports) == found.report
}

// A message that may or may not have reached this home counts only against it: such a message never
// clears the home, but it does leave it outdated. For the same reason, a tie goes to the old
// version.
pub fn standing(attempts: [Attempt], current: Version) -> Standing {
  claim (result is :reached(_))
    == any attempt in attempts { is_last_word(attempt, attempts, current) }
  claim (result is :missed) == every attempt in attempts {
    if attempt.route is :own { receipt(attempt.message.reports) is none }
  }

  // Staff are shown a message that really arrived.
  claim if result is :reached(last) {
    is_among(last, attempts) and is_last_word(last.attempt, attempts, current)
  }

  claim if result is :outdated(last) {
    is_among(last, attempts) and last.attempt.message.version != current
  }

  // Nothing that counts for or against the home arrived later than the message that's shown.
  claim if result is :reached(last) | :outdated(last) {
    every attempt in attempts {
      if (attempt.route is :own or attempt.message.version != current)
          and receipt(attempt.message.reports) is some(other) {
        other.at <= last.report.at
      }
    }
  }

  var latest_current: Receipt? = none, latest_stale: Receipt? = none, has_own = false
  for at, attempt in attempts {
    invariant if latest_stale is some(stale) {
      is_among(stale, attempts) and stale.attempt.message.version != current
    }

    invariant if latest_current is some(heard) {
      is_among(heard, attempts)
        and heard.attempt.message.version == current
        and heard.attempt.route is :own
    }

    invariant every done in attempts[..at] {
      if receipt(done.message.reports) is some(found) {
        if done.message.version != current {
          latest_stale is some(stale) and found.at <= stale.report.at
        } else if done.route is :own {
          latest_current is some(heard) and found.at <= heard.report.at
        }
      }
    }

    report = receipt(attempt.message.reports) else continue
    if attempt.route is :own { has_own = true }
    if attempt.message.version != current {
      keep_later(edit latest_stale, attempt, report)
    } else if attempt.route is :own {
      keep_later(edit latest_current, attempt, report)
    }
  }

  match (latest_current, latest_stale) {
    (some(heard), some(stale)) if heard.report.at <= stale.report.at => :outdated(stale)
    (some(heard), _) => :reached(heard)
    (none, some(stale)) if has_own => :outdated(stale)
    (none, _) => :missed
  }
}

fn keep_later(edit latest: Receipt?, attempt: Attempt, report: Report) {
  if latest is some(kept) and kept.report.at >= report.at { return }
  latest = Receipt { attempt, report }
}
