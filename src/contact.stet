// One try by the office's own staff to reach a home, by phone or in person.

import ./message { Version }

pub table Response | label: Str       | is_received: Bool {
  told             | "told"           | true
  voicemail        | "voicemail left" | true
  no_answer        | "no answer"      | false
  busy             | "busy"           | false
  voicemail_full   | "voicemail full" | false
}

pub data Contact {
  at: Moment,
  bulletin: Text,
  version: Version,
  household: Text,
  response: Response,
  phone: Text?,  // This is none for a contact in person.
  staff: Text,
  note: Text?,
}
