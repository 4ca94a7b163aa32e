// Builds one bulletin's history for each home, and the call list from those.

import ./bulletins { Bulletin }
import ./contact { Contact }
import ./contact_routes { are_contacts_at, contacts_by_home }
import ./message { Message, Version, receipt }
import ./message_routes { are_attempts_at, attempts_by_home, is_sent_to }
import ./roster { Home, Roster }
import ./standing { Attempt, OfficeAttempt, Receipt, Standing, is_receipt_of, receipts, standing }

pub data History {
  household: Text,
  home: Home,
  attempts: List<Attempt>,
  office: List<OfficeAttempt>,
  standing: Standing,
}

// What the logs have to show before a home leaves the call list, however its history was built.
spec fn is_cleared_by(
  last: Receipt,
  household: Text,
  messages: [Message],
  contacts: [Contact],
  roster: Roster,
) -> Bool {
  is_from_message = any message in messages {
    is_sent_to(message, household, roster)
      and message.version == last.version
      and receipt(message.results)?.at == last.at
  }

  is_from_contact = any contact in contacts {
    contact.household == household
      and contact.version == last.version
      and contact.response is :told | :voicemail
      and contact.at == last.at
  }

  (is_from_message or is_from_contact) and every other in messages {
    if is_sent_to(other, household, roster)
        and other.version != last.version
        and receipt(other.results) is some(stale) {
      stale.at < last.at
    }
  }
}

// Every receipt of another version came before this time.
pub spec fn old_news_is_before(
  at: Moment,
  attempts: [Attempt],
  office: [OfficeAttempt],
  current: Version,
) -> Bool {
  every other: Receipt {
    if is_receipt_of(other, attempts, office) and other.version != current { other.at < at }
  }
}

pub spec fn has_last_word(attempts: [Attempt], office: [OfficeAttempt], current: Version) -> Bool {
  any heard: Receipt {
    is_receipt_of(heard, attempts, office)
      and heard.is_sure
      and heard.version == current
      and old_news_is_before(heard.at, attempts, office, current)
  }
}

// A bulletin concerns a home at none of its schools if it was sent there anyway, or the office
// contacted it, since that home may need the correction.
pub spec fn concerns(
  bulletin: Bulletin,
  household: Text,
  home: Home,
  messages: [Message],
  contacts: [Contact],
) -> Bool {
  (any child in home.children { bulletin.covers(child.school_key) })
    or (any message in messages { home.guardians.has(message.guardian) })
    or (any contact in contacts { contact.household == household })
}

// Returns a history for each home that the bulletin concerns, in the roster's order.
pub fn histories(
  bulletin: Bulletin,
  messages: [Message],
  contacts: [Contact],
  roster: Roster,
) -> List<History> {
  claim every household, home in roster.homes {
    if concerns(bulletin, household, home, messages, contacts) {
      result.any(history => history.household == household)
    }
  }

  claim every history in result {
    concerns(bulletin, history.household, history.home, messages, contacts)
  }

  // A history shows its own household's record, and just the messages and contacts that bear on it.
  claim every history in result {
    roster.homes.get(history.household) is some(home) and identical(history.home, home)
  }

  claim every history in result {
    are_attempts_at(history.home, history.attempts, messages, roster, bulletin)
  }

  claim every history in result {
    are_contacts_at(history.household, history.office, contacts, roster, bulletin.current.version)
  }

  claim every i in 0..result.size {
    every j in 0..i { result[i].household != result[j].household }
  }

  claim every history in result {
    history.standing
      == standing(receipts(history.attempts, history.office), bulletin.current.version)
  }

  claim every history in result {
    (history.standing is :reached(_))
      == has_last_word(history.attempts, history.office, bulletin.current.version)
  }

  claim every history in result {
    if history.standing is :reached(last) {
      last.version == bulletin.current.version
        and is_cleared_by(last, history.household, messages, contacts, roster)
    }
  }

  by_home = attempts_by_home(messages, roster, bulletin)
  office_by_home = contacts_by_home(contacts, roster, bulletin.current.version)
  var found = List<History>()
  for household, home in roster.homes {
    invariant every history in found { not _rest.has(history.household) }

    attempts: List<Attempt> = by_home.get(household) else []
    office: List<OfficeAttempt> = office_by_home.get(household) else []
    is_tracked = bulletin.is_for(home)
      or attempts.any(attempt => attempt.route.is_own)
      or office.any(attempt => attempt.route.is_own)
    prove is_tracked == concerns(bulletin, household, home, messages, contacts)

    if is_tracked {
      heard = standing(receipts(attempts, office), bulletin.current.version)
      prove if heard is :reached(last) {
        is_cleared_by(last, household, messages, contacts, roster)
      }

      prove (heard is :reached(_)) == has_last_word(attempts, office, bulletin.current.version)
      found.push(History { household, home, attempts, office, standing: heard })
    }
  }

  found
}

// Homes that heard nothing come first.
pub fn call_list(all: [History]) -> List<History> {
  claim every history in all {
    result.count(each => each == history)
      == if history.standing is :reached(_) { 0 } else { all.count(each => each == history) }
  }

  claim every history in result { all.has(history) }
  claim every household: Text {
    result.count(each => each.household == household)
      == all.count(each => each.household == household and each.standing is not :reached(_))
  }

  all.filter(history => history.standing is :missed)
    + all.filter(history => history.standing is :outdated(_))
}
