// The rules in NOTES.md, proved of the call list. They speak only of the roster, the messages and
// the contacts, and not of routes or standings, so a slip anywhere between the two would break one.

import ./bulletins { Bulletin }
import ./contact { Contact }
import ./contact_routes { are_contacts_at }
import ./groups { by_school }
import ./histories { History, call_list, concerns, has_last_word, histories, old_news_is_before }
import ./message { Message, Version, receipt }
import ./message_routes { are_attempts_at }
import ./roster { Home, Roster }
import ./standing { Receipt, is_receipt_of }

spec fn entries(calls: [History], household: Text) -> Int {
  calls.count(entry => entry.household == household)
}

spec fn can_clear(message: Message, home: Home, roster: Roster, bulletin: Bulletin) -> Bool {
  home.guardians.has(message.guardian)
    and roster.is_on_file(message.to, home)
    and not bulletin.was_issued_after(message)
}

spec fn may_have_gone_to(message: Message, home: Home, roster: Roster) -> Bool {
  home.guardians.has(message.guardian) or roster.is_on_file(message.to, home)
}

// A voicemail with no phone is refused when it's read, so that case never comes up.
spec fn surely_reached(contact: Contact, household: Text, home: Home, roster: Roster) -> Bool {
  contact.household == household and match contact.response {
    :told => true
    :voicemail => if contact.phone is some(phone) { roster.is_on_file(phone, home) }
    :no_answer | :busy | :voicemail_full => false
  }
}

spec fn may_have_reached(contact: Contact, household: Text, home: Home, roster: Roster) -> Bool {
  is_on_file = contact.phone is some(phone) and roster.is_on_file(phone, home)
  match contact.response {
    :told => contact.household == household
    :voicemail => contact.household == household or is_on_file
    :no_answer | :busy | :voicemail_full => false
  }
}

// Every other version that may have come to the home came before this time.
spec fn is_after_old_news(
  at: Moment,
  household: Text,
  home: Home,
  messages: [Message],
  contacts: [Contact],
  roster: Roster,
  current: Version,
) -> Bool {
  (every other in messages {
    if may_have_gone_to(other, home, roster)
        and other.version != current
        and receipt(other.results) is some(stale) {
      stale.at < at
    }
  })
    and (every other in contacts {
      if may_have_reached(other, household, home, roster) and other.version != current {
        other.at < at
      }
    })
}

spec fn got_current_last(
  household: Text,
  home: Home,
  messages: [Message],
  contacts: [Contact],
  roster: Roster,
  bulletin: Bulletin,
) -> Bool {
  current = bulletin.current.version
  (any message in messages {
    can_clear(message, home, roster, bulletin)
      and message.version == current
      and receipt(message.results) is some(heard)
      and is_after_old_news(heard.at, household, home, messages, contacts, roster, current)
  })
    or (any contact in contacts {
      surely_reached(contact, household, home, roster)
        and contact.version == current
        and is_after_old_news(contact.at, household, home, messages, contacts, roster, current)
    })
}

spec fn needs_call(
  bulletin: Bulletin,
  messages: [Message],
  contacts: [Contact],
  roster: Roster,
  household: Text,
) -> Bool {
  roster.homes.get(household) is some(home)
    and concerns(bulletin, household, home, messages, contacts)
    and not got_current_last(household, home, messages, contacts, roster, bulletin)
}

// Rules 5 and 6. A home has one entry if the bulletin concerns it and it didn't get the current
// version last. Otherwise it has none.
pub proof fn who_is_called(
  bulletin: Bulletin,
  messages: List<Message>,
  contacts: List<Contact>,
  roster: Roster,
  household: Text,
) {
  claim entries(call_list(histories(bulletin, messages, contacts, roster)), household)
    == if needs_call(bulletin, messages, contacts, roster, household) { 1 } else { 0 }

  all = histories(bulletin, messages, contacts, roster)
  if all.find_where(history => history.household == household) is some(at) {
    reached_if_current_last(all[at], messages, contacts, roster, bulletin)
  }
}

// Rule 5. All the schools' groups together have one entry for a home that needs a call,
// even if its children attend several, and none for any other.
pub proof fn grouping_changes_no_call(
  bulletin: Bulletin,
  messages: List<Message>,
  contacts: List<Contact>,
  roster: Roster,
  household: Text,
) {
  spec to_call = call_list(histories(bulletin, messages, contacts, roster))
  claim by_school(to_call, bulletin, roster).sum(group => entries(group.entries, household))
    == if needs_call(bulletin, messages, contacts, roster, household) { 1 } else { 0 }

  who_is_called(bulletin, messages, contacts, roster, household)
}

// Rules 1, 2 and 4. A home is called if none of its own guardians' messages was ever logged as
// arriving and the office never got through, whatever anyone else received, at a child's other home
// or on a shared phone.
pub proof fn no_home_is_forgotten(
  bulletin: Bulletin,
  messages: List<Message>,
  contacts: List<Contact>,
  roster: Roster,
  household: Text,
) {
  require roster.homes.get(household) is some(home)
    and concerns(bulletin, household, home, messages, contacts)
    and every message in messages {
      if home.guardians.has(message.guardian) {
        every logged in message.results {
          logged.outcome is :sent | :bounced | :voicemail_full | :no_answer | :busy
        }
      }
    }

  require every contact in contacts {
    if contact.household == household { contact.response is :no_answer | :busy | :voicemail_full }
  }

  claim entries(call_list(histories(bulletin, messages, contacts, roster)), household) == 1

  // Such a home can't have got the current version last.
  who_is_called(bulletin, messages, contacts, roster, household)
}

// None of the home's guardians received anything after this time, and nor did the office get
// through.
spec fn heard_nothing_after(
  at: Moment,
  household: Text,
  home: Home,
  messages: [Message],
  contacts: [Contact],
) -> Bool {
  (every message in messages {
    if home.guardians.has(message.guardian) and receipt(message.results) is some(heard) {
      heard.at <= at
    }
  })
    and (every contact in contacts {
      if contact.household == household and contact.response is :told | :voicemail {
        contact.at <= at
      }
    })
}

// Rules 3 and 10. A home is called if a superseded version came to one of its guardians, at any
// address, or to an address that it has on file, and it heard nothing later.
pub proof fn no_home_is_left_with_old_news(
  bulletin: Bulletin,
  messages: List<Message>,
  contacts: List<Contact>,
  roster: Roster,
  household: Text,
  superseded: Message,
) {
  require messages.has(superseded) and superseded.version < bulletin.current.version
  require roster.homes.get(household) is some(home)
    and concerns(bulletin, household, home, messages, contacts)
    and (home.guardians.has(superseded.guardian) or roster.is_on_file(superseded.to, home))
    and receipt(superseded.results) is some(last)
    and heard_nothing_after(last.at, household, home, messages, contacts)

  claim entries(call_list(histories(bulletin, messages, contacts, roster)), household) == 1

  who_is_called(bulletin, messages, contacts, roster, household)
}

// Rules 3 and 10. So is a home that last heard a superseded version from the office.
pub proof fn no_home_is_left_with_the_offices_old_news(
  bulletin: Bulletin,
  messages: List<Message>,
  contacts: List<Contact>,
  roster: Roster,
  household: Text,
  superseded: Contact,
) {
  require contacts.has(superseded) and superseded.version < bulletin.current.version
  require roster.homes.get(household) is some(home)
    and concerns(bulletin, household, home, messages, contacts)
    and may_have_reached(superseded, household, home, roster)
    and heard_nothing_after(superseded.at, household, home, messages, contacts)

  claim entries(call_list(histories(bulletin, messages, contacts, roster)), household) == 1

  who_is_called(bulletin, messages, contacts, roster, household)
}

// Rules 8 and 10. One more contact can take only its own home off the call list, and only with the
// current version. It can put another home on the list only by leaving an old version on a phone.
// A voicemail at a placeholder does neither.
pub proof fn contact_clears_only_its_own_home(
  bulletin: Bulletin,
  messages: List<Message>,
  before: List<Contact>,
  after: List<Contact>,
  roster: Roster,
  household: Text,
  added: Contact,
) {
  require every contact: Contact {
    after.has(contact) == (before.has(contact) or contact == added)
  }

  spec had = entries(call_list(histories(bulletin, messages, before, roster)), household)
  spec has = entries(call_list(histories(bulletin, messages, after, roster)), household)
  spec is_current = added.version == bulletin.current.version
  spec is_real_voicemail = added.response is :voicemail
    and not (added.phone is some(phone) and roster.is_in_many_homes(phone))
  claim if has < had {
    added.household == household and is_current and (added.response is :told or is_real_voicemail)
  }

  claim if has > had {
    added.household == household or (is_real_voicemail and not is_current)
  }

  contact_changes_few_needs(bulletin, messages, before, after, roster, household, added)

  // So `had` is 1 just if a call was needed, and `has` just if one is needed now.
  who_is_called(bulletin, messages, before, roster, household)
  who_is_called(bulletin, messages, after, roster, household)
}

proof fn contact_changes_few_needs(
  bulletin: Bulletin,
  messages: [Message],
  before: [Contact],
  after: [Contact],
  roster: Roster,
  household: Text,
  added: Contact,
) {
  require every contact in before { after.has(contact) }
  require every contact in after { before.has(contact) or contact == added }

  spec needed = needs_call(bulletin, messages, before, roster, household)
  spec needs = needs_call(bulletin, messages, after, roster, household)
  spec is_current = added.version == bulletin.current.version
  claim if roster.homes.get(household) is some(home) and needed and not needs {
    is_current and surely_reached(added, household, home, roster)
  }

  claim if roster.homes.get(household) is some(home) and needs and not needed {
    added.household == household
      or (not is_current and may_have_reached(added, household, home, roster))
  }
}

// Rule 8. Adding a message to a placeholder, whatever its version and results, takes no home off
// the call list, and puts none on it but the addressee's.
pub proof fn placeholder_counts_only_against_its_addressee(
  bulletin: Bulletin,
  before: List<Message>,
  after: List<Message>,
  contacts: List<Contact>,
  roster: Roster,
  household: Text,
  added: Message,
) {
  require roster.is_in_many_homes(added.to)
  require every message: Message {
    after.has(message) == (before.has(message) or message == added)
  }

  spec had = entries(call_list(histories(bulletin, before, contacts, roster)), household)
  spec has = entries(call_list(histories(bulletin, after, contacts, roster)), household)
  claim has >= had
  claim has == had or roster.home_of_guardian.get(added.guardian) == household

  placeholder_only_adds_a_need(bulletin, before, after, contacts, roster, household, added)

  // So `had` is 1 just if a call was needed, and `has` just if one is needed now.
  who_is_called(bulletin, before, contacts, roster, household)
  who_is_called(bulletin, after, contacts, roster, household)
}

proof fn placeholder_only_adds_a_need(
  bulletin: Bulletin,
  before: [Message],
  after: [Message],
  contacts: [Contact],
  roster: Roster,
  household: Text,
  added: Message,
) {
  require roster.is_in_many_homes(added.to)
  require every message in before { after.has(message) }
  require every message in after { before.has(message) or message == added }

  spec needed = needs_call(bulletin, before, contacts, roster, household)
  spec needs = needs_call(bulletin, after, contacts, roster, household)
  claim if needed { needs }
  claim if needs {
    needed or roster.home_of_guardian.get(added.guardian) == household
  }
}

// Rule 6. Adding messages that were sent before their versions were issued takes no home off the
// call list, however many they are, and wherever and whenever they arrive.
pub proof fn early_messages_clear_no_home(
  bulletin: Bulletin,
  before: List<Message>,
  after: List<Message>,
  contacts: List<Contact>,
  roster: Roster,
  household: Text,
) {
  require every message in before { after.has(message) }
  require every message in after { before.has(message) or bulletin.was_issued_after(message) }

  claim entries(call_list(histories(bulletin, after, contacts, roster)), household)
    >= entries(call_list(histories(bulletin, before, contacts, roster)), household)

  who_is_called(bulletin, before, contacts, roster, household)
  who_is_called(bulletin, after, contacts, roster, household)
}

proof fn reached_if_current_last(
  history: History,
  messages: [Message],
  contacts: [Contact],
  roster: Roster,
  bulletin: Bulletin,
) {
  spec current = bulletin.current.version

  require roster.homes.get(history.household) is some(home) and identical(history.home, home)
  require are_attempts_at(history.home, history.attempts, messages, roster, bulletin)
  require are_contacts_at(history.household, history.office, contacts, roster, current)

  spec attempts = history.attempts
  spec office = history.office
  spec household = history.household
  claim has_last_word(attempts, office, current)
    == got_current_last(household, history.home, messages, contacts, roster, bulletin)

  // Whatever may have reached the home has a receipt there, or a later one that stands for it.
  home = history.home
  prove every message in messages {
    if may_have_gone_to(message, home, roster) and receipt(message.results) is some(heard) {
      any attempt in attempts {
        attempt.receipt() is some(found)
          and is_receipt_of(found, attempts, office)
          and found.version == message.version
          and heard.at <= found.at
          and if can_clear(message, home, roster, bulletin) {
            found.is_sure and found.at == heard.at
          }
      }
    }
  }

  prove every attempt in office {
    if may_have_reached(attempt.contact, household, home, roster) {
      attempt.receipt() is some(found)
        and is_receipt_of(found, attempts, office)
        and found.version == attempt.contact.version
        and found.at == attempt.contact.at
        and found.is_sure == surely_reached(attempt.contact, household, home, roster)
    }
  }

  // So the receipts show just the old news that the logs do.
  prove every at: Moment {
    old_news_is_before(at, attempts, office, current)
      == is_after_old_news(at, household, home, messages, contacts, roster, current)
  }
}
