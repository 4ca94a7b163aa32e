// Works out which homes each of the office's contacts bears on, and by which route.

import ./contact { Contact }
import ./message { Version }
import ./roster { Roster }
import ./routes { Route, is_filed, route_by_address }
import ./standing { OfficeAttempt }

// How a contact bears on a home, going by the homes' own records and not by the roster's indexes.
spec fn office_route(
  contact: Contact,
  household: Text,
  roster: Roster,
  current: Version,
) -> Route? {
  home = try roster.homes.get(household)
  if contact.household == household {
    phone = contact.phone else return :direct
    if roster.is_on_file(phone, home) { return :direct }
    return if home.lists(phone) { :placeholder } else { :unlisted }
  }

  is_old_voicemail = contact.response is :voicemail and contact.version != current
  is_on_file = contact.phone is some(phone) and roster.is_on_file(phone, home)
  if is_old_voicemail and is_on_file { :shared } else { none }
}

// These are all the contacts that bear on the home and no others, each with its route.
pub spec fn are_contacts_at(
  household: Text,
  office: [OfficeAttempt],
  contacts: [Contact],
  roster: Roster,
  current: Version,
) -> Bool {
  (every attempt in office {
    contacts.has(attempt.contact)
      and office_route(attempt.contact, household, roster, current) == attempt.route
  })
    and (every contact in contacts {
      if office_route(contact, household, roster, current) is some(route) {
        office.has(OfficeAttempt { contact, route })
      }
    })
}

pub fn contacts_by_home(
  contacts: [Contact],
  roster: Roster,
  current: Version,
) -> Map<Text, List<OfficeAttempt>> {
  claim every household, _ in roster.homes {
    are_contacts_at(household, result.get(household) else [], contacts, roster, current)
  }

  var by_home = Map<Text, List<OfficeAttempt>>()
  for at, contact in contacts {
    invariant every household, _ in roster.homes {
      every attempt: OfficeAttempt {
        is_filed(by_home, household, attempt)
          == (contacts[..at].has(attempt.contact)
            and office_route(attempt.contact, household, roster, current) == attempt.route)
      }
    }

    add_contact(edit by_home, contact, homes_for(contact, roster, current))
  }

  by_home
}

fn add_contact(
  edit by_home: Map<Text, List<OfficeAttempt>>,
  contact: Contact,
  homes: [(Text, Route)],
) {
  claim every household: Text {
    every attempt: OfficeAttempt {
      is_filed(by_home, household, attempt)
        == (is_filed(old by_home, household, attempt)
          or (attempt.contact == contact and homes.has((household, attempt.route))))
    }
  }

  for at, (household, route) in homes {
    invariant every other: Text {
      every attempt: OfficeAttempt {
        is_filed(by_home, other, attempt)
          == (is_filed(old by_home, other, attempt)
            or (attempt.contact == contact and homes[..at].has((other, attempt.route))))
      }
    }

    by_home.get_or_insert(household, []).push(OfficeAttempt { contact, route })
  }
}

// A contact matters to other homes only if it left an old version on a phone that they have on
// file.
fn homes_for(contact: Contact, roster: Roster, current: Version) -> List<(Text, Route)> {
  claim every household, _ in roster.homes {
    every route: Route {
      result.has((household, route)) == (office_route(contact, household, roster, current) == route)
    }
  }

  phone = contact.phone else return [(contact.household, :direct)]
  is_placeholder = roster.is_placeholder(phone)
  route = route_by_address(roster.is_listed_by(phone, contact.household), is_placeholder)
  var homes: List<(Text, Route)> = [(contact.household, route)]
  if contact.response is :voicemail and contact.version != current and not is_placeholder {
    others = roster.homes_at(phone).filter(household => household != contact.household)
    homes += others.map(household => (household, Route.shared))
  }

  homes
}
