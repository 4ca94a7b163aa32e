// office.csv, the office's log of its own contacts.

import csv
import time
import ./addresses { address_warning }
import ./bulletins { Bulletin }
import ./contact { Contact, Response }
import ./message { Version }
import ./roster { Roster }
import ./sheet { Filled, Place, Problem }

// The contacts are in the file's order.
pub data Office { contacts: Set<Contact> = Set(), warnings: List<Problem> = [] }

data ContactRow {
  time: Text,
  bulletin: Filled,
  version: Version,
  household: Filled,
  response: Response,
  phone: Text,
  staff: Text,
  note: Text,
}

ContactRow is csv.Csv { response as "result", staff as "by" }

pub fn read_office(text: Str, roster: Roster, bulletins: Map<Text, Bulletin>) -> Office {
  var office = Office {}
  sheet.each_row<ContactRow>("office.csv", text, (row, place) => {
    (at, _) = sheet.read_time(row.time, place)
    office.add(row.contact(at).trimmed(), place, roster, bulletins)
  })

  if sheet.cut_short_warning("office.csv", text) is some(warning) { office.warnings.push(warning) }
  office
}

// Returns one bulletin's contacts in order of time. Those of one instant keep the file's order.
pub fn Office.about(self, bulletin: Text) -> List<Contact> {
  claim every contact: Contact {
    result.has(contact) == (@contacts.has(contact) and contact.bulletin == bulletin)
  }

  @contacts.keys().filter(contact => contact.bulletin == bulletin).sorted_by(contact => contact.at)
}

fn ContactRow.contact(self, at: Moment) -> Contact {
  Contact {
    at,
    bulletin: @bulletin,
    version: @version,
    household: @household,
    response: @response,
    phone: @phone,
    staff: @staff,
    note: @note,
  }
}

spec fn is_readable(contact: Contact, bulletins: Map<Text, Bulletin>) -> Bool {
  contact.staff != ""
    and (contact.phone is not none or contact.response is :told)
    and if bulletins.get(contact.bulletin) is some(known) { known.has_version(contact.version) }
}

spec fn has_a_place(contact: Contact, roster: Roster, bulletins: Map<Text, Bulletin>) -> Bool {
  roster.homes.has(contact.household)
    and bulletins.get(contact.bulletin) is some(known)
    and known.issued.get(contact.version) is some(issued)
    and issued <= contact.at
}

fn Office.add(
  edit self,
  contact: Contact,
  place: Place,
  roster: Roster,
  bulletins: Map<Text, Bulletin>,
) {
  // A contact is refused, kept or left out with a warning at its line, and displaces no other.
  claim succeeds == is_readable(contact, bulletins)
  claim if succeeds {
    every other: Contact {
      @contacts.has(other)
        == ((old @contacts).has(other)
          or (other == contact and has_a_place(contact, roster, bulletins)))
    }
  }

  claim (old @warnings).is_prefix_of(@warnings)
  claim if succeeds and not has_a_place(contact, roster, bulletins) {
    @warnings.size == (old @warnings).size + 1 and @warnings.last()?.place == place
  }

  match flaw(contact, roster, bulletins) {
    some(:unreadable(reason)) => fail place.problem(reason)
    some(:misplaced(reason)) => @warnings.push(place.problem("{reason}, so this row is left out"))
    none => {
      is_new = @contacts.add(contact)
      if is_new and contact.phone is some(phone) and address_warning(phone, place) is some(doubt) {
        @warnings.push(doubt)
      }
    }
  }
}

pub data Rejected { reason: Text }

// Returns the text of office.csv with one more contact. `had` is none if there's no such file yet.
pub fn with_contact(
  had: Text?,
  typed: Contact,
  now: Moment,
  roster: Roster,
  bulletins: Map<Text, Bulletin>,
) -> Text {
  // Rule 9. Whatever the file held stays as it was, byte for byte.
  claim if succeeds and had is some(before) { result.starts_with(before) }

  // Nothing is added that would be refused or left out, or that hasn't happened yet.
  claim if succeeds {
    is_readable(typed.trimmed(), bulletins)
      and has_a_place(typed, roster, bulletins)
      and typed.at <= now
  }

  // A file that's refused gets no row, which could otherwise end up inside an unclosed quote.
  text = had else "{csv.column_names<ContactRow>().join(",")}\n"
  _ = read_office(text, roster, bulletins)

  contact = typed.trimmed()
  if flaw(contact, roster, bulletins) is some(:unreadable(reason) | :misplaced(reason)) {
    fail Rejected { reason }
  }

  if contact.at > now { fail Rejected { reason: "the time is in the future" } }

  offset = bulletins[contact.bulletin].current.offset
  sheet.with_row<ContactRow>("office.csv", text, cells(contact, offset))
}

// These are in the order of ContactRow's fields.
fn cells(contact: Contact, offset: time.Offset) -> List<Text> {
  [
    time.Timestamp.of(contact.at).format_with_offset(offset),
    contact.bulletin,
    "{contact.version}",
    contact.household,
    contact.response.name,
    contact.phone else "",
    contact.staff,
    contact.note else "",
  ]
}

// A misplaced contact makes sense alone, but doesn't match the other files.
type Flaw = unreadable(Text) | misplaced(Text)

fn flaw(contact: Contact, roster: Roster, bulletins: Map<Text, Bulletin>) -> Flaw? {
  if contact.staff.is_empty() { return :unreadable("by: can't be blank") }
  if contact.phone is none and contact.response is not :told {
    return :unreadable("{contact.response.name} needs a phone")
  }

  bulletin = bulletins.get(contact.bulletin)
    else return :misplaced("{contact.bulletin} isn't in bulletins.csv")

  // If a correction is missing from bulletins.csv, homes with the old version would look reached.
  issued = bulletin.issued.get(contact.version)
    else return :unreadable("bulletins.csv has no version {contact.version} of {contact.bulletin}")

  if not roster.homes.has(contact.household) {
    return :misplaced("there's no household called {contact.household}")
  }

  if contact.at < issued {
    return :misplaced("the time is before version {contact.version} was issued")
  }

  none
}
