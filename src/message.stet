// One text, email or call, and whether the log shows that it arrived.

pub type Version = Int where it >= 1
pub type Channel = text | email | call

// What the log can say about a message after it was handed to a provider.
pub table Outcome | label: Str {
  sent            | "accepted by the provider"
  delivered       | "delivered"
  bounced         | "bounced"
  answered        | "answered"
  voicemail       | "voicemail left"
  voicemail_full  | "voicemail full"
  no_answer       | "no answer"
  busy            | "busy"
  confirmed       | "confirmed"
}

pub data Report { at: Moment, outcome: Outcome }

pub data Message {
  id: Text,
  sent_at: Moment,
  version: Version,
  guardian: Text,
  channel: Channel,
  to: Text,
  reports: List<Report> = [],
}

// A mail server or a carrier can accept a message and bounce it afterward, and a machine can pick
// up and find its mailbox full. Either takes the delivery back, unless it came earlier, since the
// provider then tried again.
table is_delivery(outcome: Outcome, is_bounced_since: Bool, is_full_since: Bool) -> Bool {
  :delivered              | false | _     => true
  :delivered              | true  | _     => false
  :answered or :voicemail | _     | false => true
  :answered or :voicemail | _     | true  => false
  :sent or :bounced or :voicemail_full or :no_answer or :busy or :confirmed | _ | _ => false
}

pub spec fn shows_delivery(report: Report, reports: [Report]) -> Bool {
  undoing: Outcome = if report.outcome is :delivered { :bounced } else { :voicemail_full }
  report.outcome is :delivered | :answered | :voicemail and every other in reports {
    if other.outcome == undoing { other.at < report.at }
  }
}

pub spec fn shows_receipt(report: Report, reports: [Report]) -> Bool {
  report.outcome is :confirmed or shows_delivery(report, reports)
}

// Returns the report that shows when a message was received: its latest delivery, or else its first
// confirmation. The reports may be in any order.
pub fn receipt(reports: [Report]) -> Report? {
  claim (result is not none) == any report in reports { shows_receipt(report, reports) }
  claim if result is some(found) { reports.has(found) and shows_receipt(found, reports) }
  claim if result is some(found) {
    every report in reports {
      if shows_delivery(report, reports) {
        shows_delivery(found, reports) and report.at <= found.at
      }
    }
  }

  claim if result is some(found) and found.outcome is :confirmed {
    every report in reports {
      if report.outcome is :confirmed { found.at <= report.at }
    }
  }

  // Rule 1. Sending, bouncing and ringing never add up to a receipt.
  claim if reports.all(r => r.outcome is :sent | :bounced | :voicemail_full | :no_answer | :busy) {
    result is none
  }

  // Nor does a call that ended at a full mailbox, whatever came before, unless it was
  // confirmed. Only a text or an email can be delivered.
  spec ended_full = any full in reports {
    full.outcome is :voicemail_full and every other in reports { other.at <= full.at }
  }

  claim if ended_full and reports.all(r => r.outcome is not :confirmed | :delivered) {
    result is none
  }

  last_bounce = reports.filter(report => report.outcome is :bounced).max_by(report => report.at)
  last_full =
    reports.filter(report => report.outcome is :voicemail_full).max_by(report => report.at)
  deliveries = reports.filter(report => {
    is_delivery(
      report.outcome,
      last_bounce is some(bounce) and bounce.at >= report.at,
      last_full is some(full) and full.at >= report.at,
    )
  })

  if deliveries.max_by(report => report.at) is some(latest) { return latest }

  reports.filter(report => report.outcome is :confirmed).min_by(report => report.at)
}
