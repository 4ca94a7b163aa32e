// The rules in NOTES.md, proved of the call list. They speak only of the roster and the messages,
// and not of routes or standings, so a slip anywhere between the two would break one.

import ./bulletins { Bulletin }
import ./histories { History, are_attempts_at, call_list, concerns, histories }
import ./message { Message, Version, receipt }
import ./roster { Home, Roster }
import ./standing { is_last_word, receipts }

spec fn entries(calls: [History], household: Text) -> Int {
  calls.count(entry => entry.household == household)
}

spec fn surely_went_to(message: Message, home: Home, roster: Roster) -> Bool {
  home.guardians.has(message.guardian) and roster.is_on_file(message.to, home)
}

spec fn may_have_gone_to(message: Message, home: Home, roster: Roster) -> Bool {
  home.guardians.has(message.guardian) or roster.is_on_file(message.to, home)
}

spec fn got_current_last(
  home: Home,
  messages: [Message],
  roster: Roster,
  current: Version,
) -> Bool {
  any message in messages {
    surely_went_to(message, home, roster)
      and message.version == current
      and receipt(message.reports) is some(heard)
      and every other in messages {
        if may_have_gone_to(other, home, roster)
            and other.version != current
            and receipt(other.reports) is some(stale) {
          stale.at < heard.at
        }
      }
  }
}

spec fn needs_call(
  bulletin: Bulletin,
  messages: [Message],
  roster: Roster,
  household: Text,
) -> Bool {
  roster.homes.get(household) is some(home)
    and concerns(bulletin, home, messages)
    and not got_current_last(home, messages, roster, bulletin.current.version)
}

// Rules 5 and 6. A home has one entry if the bulletin concerns it and it didn't get the current
// version last. Otherwise it has none.
pub proof fn who_is_called(
  bulletin: Bulletin,
  messages: List<Message>,
  roster: Roster,
  household: Text,
) {
  claim entries(call_list(histories(bulletin, messages, roster)), household)
    == if needs_call(bulletin, messages, roster, household) { 1 } else { 0 }

  all = histories(bulletin, messages, roster)
  if all.find_where(history => history.household == household) is some(at) {
    reached_if_current_last(all[at], messages, roster, bulletin.current.version)
  }
}

// Rules 1, 2 and 4. A home is called if none of its own guardians' messages was ever reported to
// arrive, whatever anyone else received, at a child's other home or on a shared phone.
pub proof fn no_home_is_forgotten(
  bulletin: Bulletin,
  messages: List<Message>,
  roster: Roster,
  household: Text,
) {
  require roster.homes.get(household) is some(home)
    and concerns(bulletin, home, messages)
    and every message in messages {
      if home.guardians.has(message.guardian) {
        every report in message.reports {
          report.outcome is :sent | :bounced | :voicemail_full | :no_answer | :busy
        }
      }
    }

  claim entries(call_list(histories(bulletin, messages, roster)), household) == 1

  who_is_called(bulletin, messages, roster, household)
}

// Rule 3. A home is called if a superseded version came to one of its guardians, at any address, or
// to an address that it has on file, and none of its guardians received anything later.
pub proof fn no_home_is_left_with_old_news(
  bulletin: Bulletin,
  messages: List<Message>,
  roster: Roster,
  household: Text,
  superseded: Message,
) {
  require messages.has(superseded) and superseded.version < bulletin.current.version
  require roster.homes.get(household) is some(home)
    and concerns(bulletin, home, messages)
    and (home.guardians.has(superseded.guardian) or roster.is_on_file(superseded.to, home))
    and receipt(superseded.reports) is some(last)
    and every message in messages {
      if home.guardians.has(message.guardian) and receipt(message.reports) is some(heard) {
        heard.at <= last.at
      }
    }

  claim entries(call_list(histories(bulletin, messages, roster)), household) == 1

  who_is_called(bulletin, messages, roster, household)
}

// Rule 8. Adding a message to a placeholder, whatever its version and results, takes no home off
// the call list, and puts none on it but the addressee's.
pub proof fn placeholder_counts_only_against_its_addressee(
  bulletin: Bulletin,
  before: List<Message>,
  after: List<Message>,
  roster: Roster,
  household: Text,
  added: Message,
) {
  require roster.is_in_many_homes(added.to)
  require every message: Message {
    after.has(message) == (before.has(message) or message == added)
  }

  spec had = entries(call_list(histories(bulletin, before, roster)), household)
  spec has = entries(call_list(histories(bulletin, after, roster)), household)
  claim has >= had
  claim has == had or roster.home_of_guardian.get(added.guardian) == household

  placeholder_only_adds_a_need(bulletin, before, after, roster, household, added)
  who_is_called(bulletin, before, roster, household)  // So `had` is 1 just if a call was needed,
  who_is_called(bulletin, after, roster, household)   // and `has` just if one is needed now.
}

proof fn placeholder_only_adds_a_need(
  bulletin: Bulletin,
  before: [Message],
  after: [Message],
  roster: Roster,
  household: Text,
  added: Message,
) {
  require roster.is_in_many_homes(added.to)
  require every message in before { after.has(message) }
  require every message in after { before.has(message) or message == added }

  spec needed = needs_call(bulletin, before, roster, household)
  spec needs = needs_call(bulletin, after, roster, household)
  claim if needed { needs }
  claim if needs {
    needed or roster.home_of_guardian.get(added.guardian) == household
  }
}

proof fn reached_if_current_last(
  history: History,
  messages: [Message],
  roster: Roster,
  current: Version,
) {
  require are_attempts_at(history.home, history.attempts, messages, roster)

  spec all = receipts(history.attempts)
  claim (any heard in all { is_last_word(heard, all, current) })
    == got_current_last(history.home, messages, roster, current)
}
