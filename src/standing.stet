// Whether a home has heard the current version of a bulletin.

import ./contact { Contact, Response }
import ./message { Channel, Message, Outcome, Version, receipt }
import ./routes { Route }

pub data Attempt { message: Message, route: Route }

// A contact has the route of a call to its home's guardian at that phone. In person, it's :direct.
pub data OfficeAttempt { contact: Contact, route: Route }

// A version arrived somewhere that bears on a home. Unless it's sure, it may not have got there.
pub data Receipt { at: Moment, version: Version, is_sure: Bool, means: Means }
pub type Means = logged(Channel, Outcome) | office(Response)
pub type Standing = missed | outdated(Receipt) | reached(Receipt)

pub fn Attempt.receipt(self) -> Receipt? {
  claim result?.at == receipt(@message.results)?.at
  claim if result is some(found) {
    found.version == @message.version and found.is_sure == (@route is :direct)
  }

  logged = try receipt(@message.results)
  Receipt {
    at: logged.at,
    version: @message.version,
    is_sure: @route is :direct,
    means: :logged(@message.channel, logged.outcome),
  }
}

// Staff who spoke to an adult know whom they reached, whatever the phone.
pub fn OfficeAttempt.receipt(self) -> Receipt? {
  claim (result is none) == (@contact.response is :no_answer | :busy | :voicemail_full)
  claim if result is some(found) {
    found.at == @contact.at
      and found.version == @contact.version
      and found.is_sure == not (@contact.response is :voicemail and @route is not :direct)
  }

  if not @contact.response.is_received { return none }
  Receipt {
    at: @contact.at,
    version: @contact.version,
    is_sure: @route is :direct or @contact.response is :told,
    means: :office(@contact.response),
  }
}

pub spec fn is_receipt_of(found: Receipt, attempts: [Attempt], office: [OfficeAttempt]) -> Bool {
  (any attempt in attempts { attempt.receipt() == found })
    or (any attempt in office { attempt.receipt() == found })
}

pub fn receipts(attempts: [Attempt], office: [OfficeAttempt]) -> List<Receipt> {
  claim every found: Receipt { result.has(found) == is_receipt_of(found, attempts, office) }

  attempts.filter_map(attempt => attempt.receipt())
    + office.filter_map(attempt => attempt.receipt())
}

// This surely brought the home the current version, and every other version that may have reached
// the home came strictly earlier.
pub spec fn is_last_word(heard: Receipt, all: [Receipt], current: Version) -> Bool {
  heard.is_sure
    and heard.version == current
    and every other in all { other.version == current or other.at < heard.at }
}

// What may or may not have reached this home counts only against it: that never clears the home,
// but it does leave it outdated. For the same reason, a tie goes to the old version.
pub fn standing(all: [Receipt], current: Version) -> Standing {
  claim (result is :reached(_)) == any heard in all { is_last_word(heard, all, current) }
  claim (result is :missed) == every heard in all { not heard.is_sure }

  // Staff are shown something that really arrived.
  claim if result is :reached(last) { all.has(last) and is_last_word(last, all, current) }
  claim if result is :outdated(last) { all.has(last) and last.version != current }

  // Nothing that counts for or against the home arrived later than what's shown.
  claim if result is :reached(last) | :outdated(last) {
    every other in all {
      if other.is_sure or other.version != current { other.at <= last.at }
    }
  }

  var latest_current: Receipt? = none, latest_stale: Receipt? = none, has_sure = false
  for at, found in all {
    invariant if latest_stale is some(stale) { all.has(stale) and stale.version != current }
    invariant if latest_current is some(heard) {
      all.has(heard) and heard.version == current and heard.is_sure
    }

    invariant every done in all[..at] {
      if done.version != current {
        latest_stale is some(stale) and done.at <= stale.at
      } else if done.is_sure {
        latest_current is some(heard) and done.at <= heard.at
      }
    }

    if found.is_sure { has_sure = true }
    if found.version != current {
      keep_later(edit latest_stale, found)
    } else if found.is_sure {
      keep_later(edit latest_current, found)
    }
  }

  match (latest_current, latest_stale) {
    (some(heard), some(stale)) if heard.at <= stale.at => :outdated(stale)
    (some(heard), _) => :reached(heard)
    (none, some(stale)) if has_sure => :outdated(stale)
    (none, _) => :missed
  }
}

fn keep_later(edit latest: Receipt?, found: Receipt) {
  if latest is some(kept) and kept.at >= found.at { return }
  latest = found
}
