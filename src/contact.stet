// One try by the office's own staff to reach a home, by phone or in person.

import unicode
import ./message { Version }

pub table Response | label: Str       | is_received: Bool {
  told             | "told"           | true
  voicemail        | "voicemail left" | true
  no_answer        | "no answer"      | false
  busy             | "busy"           | false
  voicemail_full   | "voicemail full" | false
}

pub data Contact {
  at: Moment,
  bulletin: Text,
  version: Version,
  household: Text,
  response: Response,
  phone: Text?,  // This is none for a contact in person.
  staff: Text,
  note: Text?,
}

// Drops the white space around what staff typed. A blank phone or note is the same as none.
pub fn Contact.trimmed(self) -> Contact {
  Contact {
    ..self,
    phone: unless_blank(@phone),
    staff: unicode.trim(@staff),
    note: unless_blank(@note),
  }
}

fn unless_blank(typed: Text?) -> Text? {
  words = unicode.trim(try typed)
  if words.is_empty() { none } else { words }
}
