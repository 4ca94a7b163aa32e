// Works out which homes each message bears on, and by which route.

import ./addresses { address_key }
import ./bulletins { Bulletin }
import ./message { Message, Version, receipt }
import ./roster { Home, Roster }
import ./routes { Route, is_filed, route_by_address }
import ./standing { Attempt }

pub spec fn is_sent_to(message: Message, household: Text, roster: Roster) -> Bool {
  roster.home_of_guardian.get(message.guardian) == household
}

// How a message bears on a home, going by the homes' own records and not by the roster's indexes.
spec fn route_to(home: Home, message: Message, roster: Roster, bulletin: Bulletin) -> Route? {
  is_on_file = roster.is_on_file(message.to, home)
  if home.guardians.has(message.guardian) {
    if is_on_file {
      return if bulletin.was_issued_after(message) { :early } else { :direct }
    }

    return if home.lists(message.to) { :placeholder } else { :unlisted }
  }

  if is_on_file and receipt(message.results) is not none { :shared } else { none }
}

// Both brought the same version to the same address, and the first came no earlier.
spec fn stands_for(later: Message, message: Message) -> Bool {
  later.version == message.version
    and address_key(later.to) == address_key(message.to)
    and receipt(later.results) is some(last)
    and receipt(message.results) is some(heard)
    and heard.at <= last.at
}

// These are the messages that bear on the home and no others, each with its route. Only someone
// else's may be left out, and only if one that's here stands for it.
pub spec fn are_attempts_at(
  home: Home,
  attempts: [Attempt],
  messages: [Message],
  roster: Roster,
  bulletin: Bulletin,
) -> Bool {
  (every attempt in attempts {
    messages.has(attempt.message)
      and route_to(home, attempt.message, roster, bulletin) == attempt.route
  })
    and (every message in messages {
      if route_to(home, message, roster, bulletin) is some(route) {
        if route is :shared {
          any attempt in attempts { stands_for(attempt.message, message) }
        } else {
          attempts.has(Attempt { message, route })
        }
      }
    })
}

data Destination { address_key: Text, version: Version }
data Arrival { at: Moment, position: Int }

fn destination_of(message: Message) -> Destination? {
  Destination { address_key: try address_key(message.to), version: message.version }
}

spec fn has_last_arrivals(ids: Set<Text>, messages: [Message]) -> Bool {
  every message in messages {
    if address_key(message.to) is not none and receipt(message.results) is not none {
      any later in messages { ids.has(later.id) and stands_for(later, message) }
    }
  }
}

// Returns the id of the last message to bring each version to each address. Other homes are shown
// only these, since earlier ones decide nothing there. A tie goes to the first that was sent.
fn last_arrivals(messages: [Message]) -> Set<Text> {
  claim has_last_arrivals(result, messages)

  var latest = Map<Destination, Arrival>()
  for at, message in messages {
    invariant every destination, last in latest {
      0 <= last.position < messages.size
        and destination_of(messages[last.position]) == destination
        and receipt(messages[last.position].results)?.at == last.at
    }

    invariant every done in messages[..at] {
      if destination_of(done) is some(destination) and receipt(done.results) is some(heard) {
        latest.get(destination) is some(last) and heard.at <= last.at
      }
    }

    heard = receipt(message.results) else continue
    destination = destination_of(message) else continue
    if latest.get(destination) is some(last) and last.at >= heard.at { continue }
    latest[destination] = Arrival { at: heard.at, position: at }
  }

  var ids = Set<Text>()
  for _, last in latest {
    invariant every destination, done in latest {
      _rest.has(destination) or ids.has(messages[done.position].id)
    }

    ids.add(messages[last.position].id)
  }

  ids
}

pub fn attempts_by_home(
  messages: [Message],
  roster: Roster,
  bulletin: Bulletin,
) -> Map<Text, List<Attempt>> {
  // A message is a home's own only if it was sent to a guardian who lives there.
  claim every household, attempts in result {
    every attempt in attempts {
      messages.has(attempt.message)
        and attempt.route.is_own == is_sent_to(attempt.message, household, roster)
    }
  }

  // No message is lost on the way to its guardian's home.
  claim every message in messages {
    if roster.home_of_guardian.get(message.guardian) is some(household) {
      result.get(household) is some(attempts)
        and attempts.any(attempt => attempt.message == message)
    }
  }

  // An address on file is told from an unlisted one, and the last to arrive at a shared one gets to
  // each home.
  claim every household, home in roster.homes {
    are_attempts_at(home, result.get(household) else [], messages, roster, bulletin)
  }

  last = last_arrivals(messages)
  var by_home = Map<Text, List<Attempt>>()
  for at, message in messages {
    invariant every household: Text {
      every attempt: Attempt {
        is_filed(by_home, household, attempt)
          == (messages[..at].has(attempt.message)
            and belongs(attempt, household, roster, bulletin, last))
      }
    }

    add_attempts(edit by_home, message, roster, bulletin, last)
  }

  prove every message in messages {
    if roster.home_of_guardian.get(message.guardian) is some(household) {
      roster.homes.get(household) is some(home)
        and route_to(home, message, roster, bulletin) is some(route)
        and is_filed(by_home, household, Attempt { message, route })
    }
  }

  prove every household, home in roster.homes {
    every message in messages {
      if route_to(home, message, roster, bulletin) == :shared {
        any later in messages {
          stands_for(later, message)
            and route_to(home, later, roster, bulletin) is some(route)
            and is_filed(by_home, household, Attempt { message: later, route })
        }
      }
    }
  } by {
    last_arrival_bears_on(home, messages, roster, bulletin, last)
  }

  by_home
}

proof fn last_arrival_bears_on(
  home: Home,
  messages: [Message],
  roster: Roster,
  bulletin: Bulletin,
  last: Set<Text>,
) {
  require has_last_arrivals(last, messages)

  claim every message in messages {
    if route_to(home, message, roster, bulletin) == :shared {
      any later in messages {
        last.has(later.id)
          and stands_for(later, message)
          and route_to(home, later, roster, bulletin) is not none
      }
    }
  }
}

spec fn belongs(
  attempt: Attempt,
  household: Text,
  roster: Roster,
  bulletin: Bulletin,
  last: Set<Text>,
) -> Bool {
  roster.homes.get(household) is some(home)
    and route_to(home, attempt.message, roster, bulletin) == attempt.route
    and (attempt.route.is_own or last.has(attempt.message.id))
}

fn add_attempts(
  edit by_home: Map<Text, List<Attempt>>,
  message: Message,
  roster: Roster,
  bulletin: Bulletin,
  last: Set<Text>,
) {
  claim every household: Text {
    every attempt: Attempt {
      is_filed(by_home, household, attempt)
        == (is_filed(old by_home, household, attempt)
          or (attempt.message == message and belongs(attempt, household, roster, bulletin, last)))
    }
  }

  addressee = roster.home_of_guardian.get(message.guardian)
  is_placeholder = roster.is_placeholder(message.to)
  if addressee is some(household) {
    var route = route_by_address(roster.is_listed_by(message.to, household), is_placeholder)
    if route is :direct and bulletin.is_too_early(message) { route = :early }
    by_home.get_or_insert(household, []).push(Attempt { message, route })
  }

  // Someone else's message matters to a home only if it was the last to arrive at a real address.
  if is_placeholder or not last.has(message.id) or receipt(message.results) is none { return }
  listers = roster.homes_at(message.to)
  spec before = by_home
  for at, household in listers {
    invariant every other: Text {
      every attempt: Attempt {
        is_filed(by_home, other, attempt)
          == (is_filed(before, other, attempt)
            or (attempt == Attempt { message, route: :shared }
              and listers[..at].has(other)
              and addressee != other))
      }
    }

    if addressee == household { continue }
    by_home.get_or_insert(household, []).push(Attempt { message, route: :shared })
  }
}
