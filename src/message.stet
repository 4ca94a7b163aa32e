// One text, email or call, and whether the log shows that it arrived.

pub type Version = Int where it >= 1
pub type Channel = text | email | call

// What the log can say about a message after it was handed to a provider.
pub table Outcome | label: Str {
  sent            | "accepted by the provider"
  delivered       | "delivered"
  bounced         | "bounced"
  answered        | "answered"
  voicemail       | "voicemail left"
  voicemail_full  | "voicemail full"
  no_answer       | "no answer"
  busy            | "busy"
  confirmed       | "confirmed"
}

// A row of results.csv. Variables call one `logged`, since `result` has its own meaning in claims.
pub data Result { at: Moment, outcome: Outcome }

pub data Message {
  id: Text,
  sent_at: Moment,
  version: Version,
  guardian: Text,
  channel: Channel,
  to: Text,
  results: List<Result> = [],
}

// A mail server or a carrier can accept a message and bounce it afterward, and a machine can pick
// up and find its mailbox full. Either takes the delivery back, unless it came earlier, since the
// provider then tried again.
table is_delivery(outcome: Outcome, is_bounced_since: Bool, is_full_since: Bool) -> Bool {
  :delivered              | false | _     => true
  :delivered              | true  | _     => false
  :answered or :voicemail | _     | false => true
  :answered or :voicemail | _     | true  => false
  :sent or :bounced or :voicemail_full or :no_answer or :busy or :confirmed | _ | _ => false
}

pub spec fn shows_delivery(logged: Result, results: [Result]) -> Bool {
  undoing: Outcome = if logged.outcome is :delivered { :bounced } else { :voicemail_full }
  logged.outcome is :delivered | :answered | :voicemail and every other in results {
    if other.outcome == undoing { other.at < logged.at }
  }
}

pub spec fn shows_receipt(logged: Result, results: [Result]) -> Bool {
  logged.outcome is :confirmed or shows_delivery(logged, results)
}

// Returns the result that shows when a message was received: its latest delivery, or else its first
// confirmation. The results may be in any order.
pub fn receipt(results: [Result]) -> Result? {
  claim (result is not none) == any logged in results { shows_receipt(logged, results) }
  claim if result is some(found) { results.has(found) and shows_receipt(found, results) }
  claim if result is some(found) {
    every logged in results {
      if shows_delivery(logged, results) {
        shows_delivery(found, results) and logged.at <= found.at
      }
    }
  }

  claim if result is some(found) and found.outcome is :confirmed {
    every logged in results {
      if logged.outcome is :confirmed { found.at <= logged.at }
    }
  }

  // Rule 1. Sending, bouncing and ringing never add up to a receipt.
  claim if results.all(r => r.outcome is :sent | :bounced | :voicemail_full | :no_answer | :busy) {
    result is none
  }

  // Nor does a call that ended at a full mailbox, whatever came before, unless it was confirmed.
  // Only a text or an email can be delivered.
  spec ended_full = any full in results {
    full.outcome is :voicemail_full and every other in results { other.at <= full.at }
  }

  claim if ended_full and results.all(r => r.outcome is not :confirmed | :delivered) {
    result is none
  }

  last_bounce = results.filter(logged => logged.outcome is :bounced).max_by(logged => logged.at)
  last_full =
    results.filter(logged => logged.outcome is :voicemail_full).max_by(logged => logged.at)
  deliveries = results.filter(logged => {
    is_delivery(
      logged.outcome,
      last_bounce is some(bounce) and bounce.at >= logged.at,
      last_full is some(full) and full.at >= logged.at,
    )
  })

  if deliveries.max_by(logged => logged.at) is some(latest) { return latest }

  results.filter(logged => logged.outcome is :confirmed).min_by(logged => logged.at)
}
