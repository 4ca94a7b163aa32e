// Sorts one bulletin's messages and contacts into a history for each home.

import ./bulletins { Bulletin }
import ./contact { Contact }
import ./message { Message, Version, receipt }
import ./roster { Home, Roster, address_key }
import ./standing {
  Attempt, OfficeAttempt, Receipt, Route, Standing, is_receipt_of, receipts, standing,
}

pub data History {
  household: Text,
  home: Home,
  attempts: List<Attempt>,
  office: List<OfficeAttempt>,
  standing: Standing,
}

spec fn is_sent_to(message: Message, household: Text, roster: Roster) -> Bool {
  roster.home_of_guardian.get(message.guardian) == household
}

// How a message bears on a home, going by the homes' own records and not by the roster's indexes.
spec fn route_to(home: Home, message: Message, roster: Roster, bulletin: Bulletin) -> Route? {
  is_on_file = roster.is_on_file(message.to, home)
  if home.guardians.has(message.guardian) {
    if is_on_file {
      return if bulletin.was_issued_after(message) { :early } else { :own }
    }

    return if home.lists(message.to) { :placeholder } else { :unlisted }
  }

  if is_on_file and receipt(message.reports) is not none { :shared } else { none }
}

// Both brought the same version to the same address, and the first came no earlier.
pub spec fn stands_for(later: Message, message: Message) -> Bool {
  later.version == message.version
    and address_key(later.to) == address_key(message.to)
    and receipt(later.reports) is some(last)
    and receipt(message.reports) is some(heard)
    and heard.at <= last.at
}

// These are the messages that bear on the home and no others, each with its route. Only someone
// else's may be left out, and only if one that's here stands for it.
pub spec fn are_attempts_at(
  home: Home,
  attempts: [Attempt],
  messages: [Message],
  roster: Roster,
  bulletin: Bulletin,
) -> Bool {
  (every attempt in attempts {
    messages.has(attempt.message)
      and route_to(home, attempt.message, roster, bulletin) == attempt.route
  })
    and (every message in messages {
      if route_to(home, message, roster, bulletin) is some(route) {
        if route is :shared {
          any attempt in attempts { stands_for(attempt.message, message) }
        } else {
          attempts.has(Attempt { message, route })
        }
      }
    })
}

data Destination { address_key: Text, version: Version }
data Arrival { at: Moment, position: Int }

fn destination_of(message: Message) -> Destination? {
  Destination { address_key: try address_key(message.to), version: message.version }
}

spec fn has_last_arrivals(ids: Set<Text>, messages: [Message]) -> Bool {
  every message in messages {
    if address_key(message.to) is not none and receipt(message.reports) is not none {
      any later in messages { ids.has(later.id) and stands_for(later, message) }
    }
  }
}

// Returns the id of the last message to bring each version to each address. Other homes are shown
// only these, since earlier ones decide nothing there. A tie goes to the first that was sent.
fn last_arrivals(messages: [Message]) -> Set<Text> {
  claim has_last_arrivals(result, messages)

  var latest = Map<Destination, Arrival>()
  for at, message in messages {
    invariant every destination, last in latest {
      0 <= last.position < messages.size
        and destination_of(messages[last.position]) == destination
        and receipt(messages[last.position].reports)?.at == last.at
    }

    invariant every done in messages[..at] {
      if destination_of(done) is some(destination) and receipt(done.reports) is some(heard) {
        latest.get(destination) is some(last) and heard.at <= last.at
      }
    }

    heard = receipt(message.reports) else continue
    destination = destination_of(message) else continue
    if latest.get(destination) is some(last) and last.at >= heard.at { continue }
    latest[destination] = Arrival { at: heard.at, position: at }
  }

  var ids = Set<Text>()
  for _, last in latest {
    invariant every destination, done in latest {
      _rest.has(destination) or ids.has(messages[done.position].id)
    }

    ids.add(messages[last.position].id)
  }

  ids
}

fn attempts_by_home(
  messages: [Message],
  roster: Roster,
  bulletin: Bulletin,
) -> Map<Text, List<Attempt>> {
  // A message is a home's own only if it was sent to a guardian who lives there.
  claim every household, attempts in result {
    every attempt in attempts {
      messages.has(attempt.message)
        and (attempt.route is not :shared) == is_sent_to(attempt.message, household, roster)
    }
  }

  // No message is lost on the way to its guardian's home.
  claim every message in messages {
    if roster.home_of_guardian.get(message.guardian) is some(household) {
      result.get(household) is some(attempts)
        and attempts.any(attempt => attempt.message == message)
    }
  }

  // An own address is told from an unlisted one, and the last to arrive at a shared one gets to
  // each home.
  claim every household, home in roster.homes {
    are_attempts_at(home, result.get(household) else [], messages, roster, bulletin)
  }

  last = last_arrivals(messages)
  var by_home = Map<Text, List<Attempt>>()
  for at, message in messages {
    invariant every household: Text {
      every attempt: Attempt {
        is_filed(by_home, household, attempt)
          == (messages[..at].has(attempt.message)
            and belongs(attempt, household, roster, bulletin, last))
      }
    }

    add_attempts(edit by_home, message, roster, bulletin, last)
  }

  prove every message in messages {
    if roster.home_of_guardian.get(message.guardian) is some(household) {
      roster.homes.get(household) is some(home)
        and route_to(home, message, roster, bulletin) is some(route)
        and is_filed(by_home, household, Attempt { message, route })
    }
  }

  prove every household, home in roster.homes {
    every message in messages {
      if route_to(home, message, roster, bulletin) == :shared {
        any later in messages {
          stands_for(later, message)
            and route_to(home, later, roster, bulletin) is some(route)
            and is_filed(by_home, household, Attempt { message: later, route })
        }
      }
    }
  } by {
    last_arrival_bears_on(home, messages, roster, bulletin, last)
  }

  by_home
}

proof fn last_arrival_bears_on(
  home: Home,
  messages: [Message],
  roster: Roster,
  bulletin: Bulletin,
  last: Set<Text>,
) {
  require has_last_arrivals(last, messages)

  claim every message in messages {
    if route_to(home, message, roster, bulletin) == :shared {
      any later in messages {
        last.has(later.id)
          and stands_for(later, message)
          and route_to(home, later, roster, bulletin) is not none
      }
    }
  }
}

spec fn is_filed<T: Equal>(by_home: Map<Text, List<T>>, household: Text, attempt: T) -> Bool {
  by_home.get(household) is some(attempts) and attempts.has(attempt)
}

spec fn belongs(
  attempt: Attempt,
  household: Text,
  roster: Roster,
  bulletin: Bulletin,
  last: Set<Text>,
) -> Bool {
  roster.homes.get(household) is some(home)
    and route_to(home, attempt.message, roster, bulletin) == attempt.route
    and (attempt.route is not :shared or last.has(attempt.message.id))
}

fn add_attempts(
  edit by_home: Map<Text, List<Attempt>>,
  message: Message,
  roster: Roster,
  bulletin: Bulletin,
  last: Set<Text>,
) {
  claim every household: Text {
    every attempt: Attempt {
      is_filed(by_home, household, attempt)
        == (is_filed(old by_home, household, attempt)
          or (attempt.message == message and belongs(attempt, household, roster, bulletin, last)))
    }
  }

  addressee = roster.home_of_guardian.get(message.guardian)
  is_placeholder = roster.is_placeholder(message.to)
  if addressee is some(household) {
    is_listed = roster.is_listed_by(message.to, household)
    route = addressee_route(is_listed, is_placeholder, bulletin.is_too_early(message))
    by_home.get_or_insert(household, []).push(Attempt { message, route })
  }

  // Someone else's message matters to a home only if it was the last to arrive at a real address.
  if is_placeholder or not last.has(message.id) or receipt(message.reports) is none { return }
  listers = roster.homes_at(message.to)
  spec before = by_home
  for at, household in listers {
    invariant every other: Text {
      every attempt: Attempt {
        is_filed(by_home, other, attempt)
          == (is_filed(before, other, attempt)
            or (attempt == Attempt { message, route: :shared }
              and listers[..at].has(other)
              and addressee != other))
      }
    }

    if addressee == household { continue }
    by_home.get_or_insert(household, []).push(Attempt { message, route: :shared })
  }
}

table addressee_route(is_listed: Bool, is_placeholder: Bool, is_early: Bool) -> Route {
  true  | false | false => :own
  true  | false | true  => :early
  true  | true  | _     => :placeholder
  false | _     | _     => :unlisted
}

// How a contact bears on a home, going by the homes' own records and not by the roster's indexes.
spec fn office_route(
  contact: Contact,
  household: Text,
  roster: Roster,
  current: Version,
) -> Route? {
  home = try roster.homes.get(household)
  if contact.household == household {
    phone = contact.phone else return :own
    if roster.is_on_file(phone, home) { return :own }
    return if home.lists(phone) { :placeholder } else { :unlisted }
  }

  is_old_voicemail = contact.response is :voicemail and contact.version != current
  is_on_file = contact.phone is some(phone) and roster.is_on_file(phone, home)
  if is_old_voicemail and is_on_file { :shared } else { none }
}

// These are all the contacts that bear on the home and no others, each with its route.
pub spec fn are_contacts_at(
  household: Text,
  office: [OfficeAttempt],
  contacts: [Contact],
  roster: Roster,
  current: Version,
) -> Bool {
  (every attempt in office {
    contacts.has(attempt.contact)
      and office_route(attempt.contact, household, roster, current) == attempt.route
  })
    and (every contact in contacts {
      if office_route(contact, household, roster, current) is some(route) {
        office.has(OfficeAttempt { contact, route })
      }
    })
}

fn contacts_by_home(
  contacts: [Contact],
  roster: Roster,
  current: Version,
) -> Map<Text, List<OfficeAttempt>> {
  claim every household, _ in roster.homes {
    are_contacts_at(household, result.get(household) else [], contacts, roster, current)
  }

  var by_home = Map<Text, List<OfficeAttempt>>()
  for at, contact in contacts {
    invariant every household, _ in roster.homes {
      every attempt: OfficeAttempt {
        is_filed(by_home, household, attempt)
          == (contacts[..at].has(attempt.contact)
            and office_route(attempt.contact, household, roster, current) == attempt.route)
      }
    }

    add_contact(edit by_home, contact, homes_for(contact, roster, current))
  }

  by_home
}

fn add_contact(
  edit by_home: Map<Text, List<OfficeAttempt>>,
  contact: Contact,
  homes: [(Text, Route)],
) {
  claim every household: Text {
    every attempt: OfficeAttempt {
      is_filed(by_home, household, attempt)
        == (is_filed(old by_home, household, attempt)
          or (attempt.contact == contact and homes.has((household, attempt.route))))
    }
  }

  for at, (household, route) in homes {
    invariant every other: Text {
      every attempt: OfficeAttempt {
        is_filed(by_home, other, attempt)
          == (is_filed(old by_home, other, attempt)
            or (attempt.contact == contact and homes[..at].has((other, attempt.route))))
      }
    }

    by_home.get_or_insert(household, []).push(OfficeAttempt { contact, route })
  }
}

// A contact matters to other homes only if it left an old version on a phone that they have on
// file.
fn homes_for(contact: Contact, roster: Roster, current: Version) -> List<(Text, Route)> {
  claim every household, _ in roster.homes {
    every route: Route {
      result.has((household, route)) == (office_route(contact, household, roster, current) == route)
    }
  }

  phone = contact.phone else return [(contact.household, :own)]
  is_placeholder = roster.is_placeholder(phone)
  is_listed = roster.is_listed_by(phone, contact.household)
  route = addressee_route(is_listed, is_placeholder, is_early: false)  // Early ones are left out.
  var homes: List<(Text, Route)> = [(contact.household, route)]
  if contact.response is :voicemail and contact.version != current and not is_placeholder {
    others = roster.homes_at(phone).filter(household => household != contact.household)
    homes += others.map(household => (household, Route.shared))
  }

  homes
}

// What the logs have to show before a home leaves the call list, however its history was built.
spec fn is_cleared_by(
  last: Receipt,
  household: Text,
  messages: [Message],
  contacts: [Contact],
  roster: Roster,
) -> Bool {
  is_from_message = any message in messages {
    is_sent_to(message, household, roster)
      and message.version == last.version
      and receipt(message.reports)?.at == last.at
  }

  is_from_contact = any contact in contacts {
    contact.household == household
      and contact.version == last.version
      and contact.response is :told | :voicemail
      and contact.at == last.at
  }

  (is_from_message or is_from_contact) and every other in messages {
    if is_sent_to(other, household, roster)
        and other.version != last.version
        and receipt(other.reports) is some(stale) {
      stale.at < last.at
    }
  }
}

// Every receipt of another version came before this time.
pub spec fn old_news_is_before(
  at: Moment,
  attempts: [Attempt],
  office: [OfficeAttempt],
  current: Version,
) -> Bool {
  every other: Receipt {
    if is_receipt_of(other, attempts, office) and other.version != current { other.at < at }
  }
}

pub spec fn has_last_word(attempts: [Attempt], office: [OfficeAttempt], current: Version) -> Bool {
  any heard: Receipt {
    is_receipt_of(heard, attempts, office)
      and heard.is_sure
      and heard.version == current
      and old_news_is_before(heard.at, attempts, office, current)
  }
}

// A bulletin concerns a home at none of its schools if it was sent there anyway, or the office
// contacted it, since that home may need the correction.
pub spec fn concerns(
  bulletin: Bulletin,
  household: Text,
  home: Home,
  messages: [Message],
  contacts: [Contact],
) -> Bool {
  (any child in home.children { bulletin.covers(child.school_key) })
    or (any message in messages { home.guardians.has(message.guardian) })
    or (any contact in contacts { contact.household == household })
}

// Returns a history for each home that the bulletin concerns, in the roster's order.
pub fn histories(
  bulletin: Bulletin,
  messages: [Message],
  contacts: [Contact],
  roster: Roster,
) -> List<History> {
  claim every household, home in roster.homes {
    if bulletin.is_for(home) { result.any(history => history.household == household) }
  }

  claim every household, home in roster.homes {
    if concerns(bulletin, household, home, messages, contacts) {
      result.any(history => history.household == household)
    }
  }

  claim every history in result {
    concerns(bulletin, history.household, history.home, messages, contacts)
  }

  // A history shows its own household's record, and just the messages and contacts that bear on it.
  claim every history in result {
    roster.homes.get(history.household) is some(home) and identical(history.home, home)
  }

  claim every history in result {
    are_attempts_at(history.home, history.attempts, messages, roster, bulletin)
  }

  claim every history in result {
    are_contacts_at(history.household, history.office, contacts, roster, bulletin.current.version)
  }

  claim every i in 0..result.size {
    every j in 0..i { result[i].household != result[j].household }
  }

  claim every history in result {
    history.standing
      == standing(receipts(history.attempts, history.office), bulletin.current.version)
  }

  claim every history in result {
    (history.standing is :reached(_))
      == has_last_word(history.attempts, history.office, bulletin.current.version)
  }

  claim every history in result {
    if history.standing is :reached(last) {
      last.version == bulletin.current.version
        and is_cleared_by(last, history.household, messages, contacts, roster)
    }
  }

  by_home = attempts_by_home(messages, roster, bulletin)
  office_by_home = contacts_by_home(contacts, roster, bulletin.current.version)
  var found = List<History>()
  for household, home in roster.homes {
    invariant every history in found { not _rest.has(history.household) }

    attempts: List<Attempt> = by_home.get(household) else []
    office: List<OfficeAttempt> = office_by_home.get(household) else []
    is_tracked = bulletin.is_for(home)
      or attempts.any(attempt => attempt.route is not :shared)
      or office.any(attempt => attempt.route is not :shared)
    prove is_tracked == concerns(bulletin, household, home, messages, contacts)

    if is_tracked {
      heard = standing(receipts(attempts, office), bulletin.current.version)
      prove if heard is :reached(last) {
        is_cleared_by(last, household, messages, contacts, roster)
      }

      prove (heard is :reached(_)) == has_last_word(attempts, office, bulletin.current.version)
      found.push(History { household, home, attempts, office, standing: heard })
    }
  }

  found
}

// Homes that heard nothing come first.
pub fn call_list(all: [History]) -> List<History> {
  claim every history in all {
    result.count(each => each == history)
      == if history.standing is :reached(_) { 0 } else { all.count(each => each == history) }
  }

  claim every history in result { all.has(history) }
  claim every household: Text {
    result.count(each => each.household == household)
      == all.count(each => each.household == household and each.standing is not :reached(_))
  }

  all.filter(history => history.standing is :missed)
    + all.filter(history => history.standing is :outdated(_))
}
