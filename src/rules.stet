// The rules in NOTES.md, proved of the call list. They speak only of the roster, the messages and
// the contacts, and not of routes or standings, so a slip anywhere between the two would break one.

import ./bulletins { Bulletin }
import ./contact { Contact }
import ./histories { History, are_attempts_at, are_contacts_at, call_list, concerns, histories }
import ./message { Message, Version, receipt }
import ./roster { Home, Roster }
import ./standing { is_last_word, receipts }

spec fn entries(calls: [History], household: Text) -> Int {
  calls.count(entry => entry.household == household)
}

spec fn surely_went_to(message: Message, home: Home, roster: Roster) -> Bool {
  home.guardians.has(message.guardian) and roster.is_on_file(message.to, home)
}

spec fn may_have_gone_to(message: Message, home: Home, roster: Roster) -> Bool {
  home.guardians.has(message.guardian) or roster.is_on_file(message.to, home)
}

// A voicemail with no phone is refused when it's read, so that case never comes up.
spec fn surely_reached(contact: Contact, household: Text, home: Home, roster: Roster) -> Bool {
  contact.household == household and match contact.response {
    :told => true
    :voicemail => if contact.phone is some(phone) { roster.is_on_file(phone, home) }
    :no_answer | :busy | :voicemail_full => false
  }
}

spec fn may_have_reached(contact: Contact, household: Text, home: Home, roster: Roster) -> Bool {
  is_on_file = contact.phone is some(phone) and roster.is_on_file(phone, home)
  match contact.response {
    :told => contact.household == household
    :voicemail => contact.household == household or is_on_file
    :no_answer | :busy | :voicemail_full => false
  }
}

// Every other version that may have come to the home came before this time.
spec fn is_after_old_news(
  at: Moment,
  household: Text,
  home: Home,
  messages: [Message],
  contacts: [Contact],
  roster: Roster,
  current: Version,
) -> Bool {
  (every other in messages {
    if may_have_gone_to(other, home, roster)
        and other.version != current
        and receipt(other.reports) is some(stale) {
      stale.at < at
    }
  })
    and (every other in contacts {
      if may_have_reached(other, household, home, roster) and other.version != current {
        other.at < at
      }
    })
}

spec fn got_current_last(
  household: Text,
  home: Home,
  messages: [Message],
  contacts: [Contact],
  roster: Roster,
  current: Version,
) -> Bool {
  (any message in messages {
    surely_went_to(message, home, roster)
      and message.version == current
      and receipt(message.reports) is some(heard)
      and is_after_old_news(heard.at, household, home, messages, contacts, roster, current)
  })
    or (any contact in contacts {
      surely_reached(contact, household, home, roster)
        and contact.version == current
        and is_after_old_news(contact.at, household, home, messages, contacts, roster, current)
    })
}

spec fn needs_call(
  bulletin: Bulletin,
  messages: [Message],
  contacts: [Contact],
  roster: Roster,
  household: Text,
) -> Bool {
  roster.homes.get(household) is some(home)
    and concerns(bulletin, household, home, messages, contacts)
    and not got_current_last(household, home, messages, contacts, roster, bulletin.current.version)
}

// Rules 5 and 6. A home has one entry if the bulletin concerns it and it didn't get the current
// version last. Otherwise it has none.
pub proof fn who_is_called(
  bulletin: Bulletin,
  messages: List<Message>,
  contacts: List<Contact>,
  roster: Roster,
  household: Text,
) {
  claim entries(call_list(histories(bulletin, messages, contacts, roster)), household)
    == if needs_call(bulletin, messages, contacts, roster, household) { 1 } else { 0 }

  all = histories(bulletin, messages, contacts, roster)
  if all.find_where(history => history.household == household) is some(at) {
    reached_if_current_last(all[at], messages, contacts, roster, bulletin.current.version)
  }
}

// Rules 1, 2 and 4. A home is called if none of its own guardians' messages was ever reported to
// arrive and the office never got through, whatever anyone else received, at a child's other home
// or on a shared phone.
pub proof fn no_home_is_forgotten(
  bulletin: Bulletin,
  messages: List<Message>,
  contacts: List<Contact>,
  roster: Roster,
  household: Text,
) {
  require roster.homes.get(household) is some(home)
    and concerns(bulletin, household, home, messages, contacts)
    and every message in messages {
      if home.guardians.has(message.guardian) {
        every report in message.reports {
          report.outcome is :sent | :bounced | :voicemail_full | :no_answer | :busy
        }
      }
    }

  require every contact in contacts {
    if contact.household == household { contact.response is :no_answer | :busy | :voicemail_full }
  }

  claim entries(call_list(histories(bulletin, messages, contacts, roster)), household) == 1

  who_is_called(bulletin, messages, contacts, roster, household)
}

// None of the home's guardians received anything after this time, and nor did the office get
// through.
spec fn heard_nothing_after(
  at: Moment,
  household: Text,
  home: Home,
  messages: [Message],
  contacts: [Contact],
) -> Bool {
  (every message in messages {
    if home.guardians.has(message.guardian) and receipt(message.reports) is some(heard) {
      heard.at <= at
    }
  })
    and (every contact in contacts {
      if contact.household == household and contact.response is :told | :voicemail {
        contact.at <= at
      }
    })
}

// Rules 3 and 10. A home is called if a superseded version came to one of its guardians, at any
// address, or to an address that it has on file, and it heard nothing later.
pub proof fn no_home_is_left_with_old_news(
  bulletin: Bulletin,
  messages: List<Message>,
  contacts: List<Contact>,
  roster: Roster,
  household: Text,
  superseded: Message,
) {
  require messages.has(superseded) and superseded.version < bulletin.current.version
  require roster.homes.get(household) is some(home)
    and concerns(bulletin, household, home, messages, contacts)
    and (home.guardians.has(superseded.guardian) or roster.is_on_file(superseded.to, home))
    and receipt(superseded.reports) is some(last)
    and heard_nothing_after(last.at, household, home, messages, contacts)

  claim entries(call_list(histories(bulletin, messages, contacts, roster)), household) == 1

  who_is_called(bulletin, messages, contacts, roster, household)
}

// Rule 8. Adding a message to a placeholder, whatever its version and results, takes no home off
// the call list, and puts none on it but the addressee's.
pub proof fn placeholder_counts_only_against_its_addressee(
  bulletin: Bulletin,
  before: List<Message>,
  after: List<Message>,
  contacts: List<Contact>,
  roster: Roster,
  household: Text,
  added: Message,
) {
  require roster.is_in_many_homes(added.to)
  require every message: Message {
    after.has(message) == (before.has(message) or message == added)
  }

  spec had = entries(call_list(histories(bulletin, before, contacts, roster)), household)
  spec has = entries(call_list(histories(bulletin, after, contacts, roster)), household)
  claim has >= had
  claim has == had or roster.home_of_guardian.get(added.guardian) == household

  placeholder_only_adds_a_need(bulletin, before, after, contacts, roster, household, added)

  // So `had` is 1 just if a call was needed, and `has` just if one is needed now.
  who_is_called(bulletin, before, contacts, roster, household)
  who_is_called(bulletin, after, contacts, roster, household)
}

proof fn placeholder_only_adds_a_need(
  bulletin: Bulletin,
  before: [Message],
  after: [Message],
  contacts: [Contact],
  roster: Roster,
  household: Text,
  added: Message,
) {
  require roster.is_in_many_homes(added.to)
  require every message in before { after.has(message) }
  require every message in after { before.has(message) or message == added }

  spec needed = needs_call(bulletin, before, contacts, roster, household)
  spec needs = needs_call(bulletin, after, contacts, roster, household)
  claim if needed { needs }
  claim if needs {
    needed or roster.home_of_guardian.get(added.guardian) == household
  }
}

proof fn reached_if_current_last(
  history: History,
  messages: [Message],
  contacts: [Contact],
  roster: Roster,
  current: Version,
) {
  require roster.homes.get(history.household) is some(home) and identical(history.home, home)
  require are_attempts_at(history.home, history.attempts, messages, roster)
  require are_contacts_at(history.household, history.office, contacts, roster, current)

  spec all = receipts(history.attempts, history.office)
  claim (any heard in all { is_last_word(heard, all, current) })
    == got_current_last(history.household, history.home, messages, contacts, roster, current)
}
