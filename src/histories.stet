// Sorts one bulletin's messages into a history for each home.

import ./bulletins { Bulletin }
import ./message { Message, Version, receipt }
import ./roster { Home, Roster }
import ./standing { Attempt, Standing, standing }

pub data History { household: Text, home: Home, attempts: List<Attempt>, standing: Standing }

spec fn is_sent_to(message: Message, household: Text, roster: Roster) -> Bool {
  roster.home_of_guardian.get(message.guardian) == household
}

fn attempts_by_home(messages: [Message], roster: Roster) -> Map<Text, List<Attempt>> {
  // A message is a home's own only if it was sent to a guardian who lives there.
  claim every household, attempts in result {
    every attempt in attempts {
      messages.has(attempt.message)
        and (attempt.route is not :shared) == is_sent_to(attempt.message, household, roster)
    }
  }

  // No message is lost on the way to its guardian's home.
  claim every message in messages {
    if roster.home_of_guardian.get(message.guardian) is some(household) {
      result.get(household) is some(attempts)
        and attempts.any(attempt => attempt.message == message)
    }
  }

  var by_home = Map<Text, List<Attempt>>()
  for message in messages {
    addressee = roster.home_of_guardian.get(message.guardian)
    listers = roster.homes_at(message.to)
    if addressee is some(household) {
      by_home.get_or_insert(household, [])
        .push(Attempt { message, route: if listers.has(household) { :own } else { :unlisted } })
    }

    // Someone else's message matters to a home only if it arrived.
    if receipt(message.reports) is none { continue }
    for household in listers {
      if addressee == household { continue }
      by_home.get_or_insert(household, []).push(Attempt { message, route: :shared })
    }
  }

  by_home
}

// What the logs have to show before a home leaves the call list, however its history was built.
spec fn is_cleared_by(
  message: Message,
  household: Text,
  current: Version,
  messages: [Message],
  roster: Roster,
) -> Bool {
  messages.has(message)
    and is_sent_to(message, household, roster)
    and message.version == current
    and receipt(message.reports) is some(heard)
    and every other in messages {
      if is_sent_to(other, household, roster)
          and other.version != current
          and receipt(other.reports) is some(stale) {
        stale.at < heard.at
      }
    }
}

// Returns a history for each home that the bulletin concerns, in the roster's order. That includes
// a home at none of its schools if it was sent the bulletin anyway, since it may need the
// correction.
pub fn histories(bulletin: Bulletin, messages: [Message], roster: Roster) -> List<History> {
  claim every household, home in roster.homes {
    if bulletin.is_for(home) { result.any(history => history.household == household) }
  }

  claim every i in 0..result.size {
    every j in 0..i { result[i].household != result[j].household }
  }

  claim every history in result {
    history.standing == standing(history.attempts, bulletin.current.version)
  }

  claim every history in result {
    if history.standing is :reached(last) {
      is_cleared_by(
        last.attempt.message, history.household, bulletin.current.version, messages, roster,
      )
    }
  }

  by_home = attempts_by_home(messages, roster)
  var found = List<History>()
  for household, home in roster.homes {
    invariant every history in found { not _rest.has(history.household) }

    attempts: List<Attempt> = by_home.get(household) else []
    if bulletin.is_for(home) or attempts.any(attempt => attempt.route is not :shared) {
      found.push(History {
        household,
        home,
        attempts,
        standing: standing(attempts, bulletin.current.version),
      })
    }
  }

  found
}

// Homes that heard nothing come first.
pub fn call_list(all: [History]) -> List<History> {
  claim every history in all {
    result.count(each => each == history)
      == if history.standing is :reached(_) { 0 } else { all.count(each => each == history) }
  }

  claim every history in result { all.has(history) }

  all.filter(history => history.standing is :missed)
    + all.filter(history => history.standing is :outdated(_))
}
