// Follows one version's way to one guardian, from each channel to the next.
//
// Each provider logs only its own messages, so nothing in the logs links a fallback to the message
// that it stands in for. The links are worked out from the times. They explain a history, and have
// no part in deciding who is called.

import ./message { Channel, Message, Outcome, Version, receipt }
import ./standing { Attempt }

// The message that a fallback stands in for. Its outcome is none if it had no result by then.
pub data Cause { channel: Channel, outcome: Outcome? }
pub data Step { attempt: Attempt, cause: Cause? }
pub data Trail { version: Version, guardian: Text, steps: List<Step> = [] }

// Messages that go out together are seconds apart, and aren't fallbacks for each other.
const shortest_wait = 1m

// The attempts have to be in the order that they were sent.
pub fn trails(attempts: [Attempt]) -> List<Trail> {
  var found = Map<(Int, Text), Trail>()
  for attempt in attempts {
    version = attempt.message.version
    guardian = attempt.message.guardian
    edit trail = found.get_or_insert((version, guardian), Trail { version, guardian })

    // A home sees only the last of someone else's messages to arrive, which is too little to link.
    cause = if attempt.route.is_own { trail.cause_at(attempt.message.sent_at) } else { none }
    trail.steps.push(Step { attempt, cause })
  }

  found.values()
}

fn Trail.cause_at(self, now: Moment) -> Cause? {
  if @steps.any(step => had_arrived(step.attempt.message, now)) { return none }

  for step in reverse @steps {
    earlier = step.attempt.message
    outcome = outcome_at(earlier, now)
    if outcome is some(known) and is_failure(known) or now - earlier.sent_at >= shortest_wait {
      return Cause { channel: earlier.channel, outcome }
    }
  }

  none
}

// Later results are left out, since a second delivery would move the receipt past `now`.
fn had_arrived(message: Message, now: Moment) -> Bool {
  receipt(message.results.filter(logged => logged.at <= now)) is not none
}

table is_failure(outcome: Outcome) -> Bool {
  :bounced or :voicemail_full or :no_answer or :busy           => true
  :sent or :delivered or :answered or :voicemail or :confirmed => false
}

fn outcome_at(message: Message, now: Moment) -> Outcome? {
  message.results.last_where(logged => logged.at <= now and logged.outcome is not :sent)?.outcome
}

// How a message turned out in the end, or none if it was only sent.
pub fn final_outcome(message: Message) -> Outcome? {
  if message.results.any(logged => logged.outcome is :confirmed) { return :confirmed }
  if receipt(message.results) is some(heard) { return heard.outcome }
  message.results.last_where(logged => is_failure(logged.outcome))?.outcome
}
