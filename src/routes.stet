// The ways in which a message or a contact can bear on a home.

// A message is the home's own if it went to one of its guardians, and a contact if it was with that
// home. Only a direct message or voicemail can clear the home.
pub table Route | is_own: Bool {
  direct        | true   // It went to an address that the home has on file.
  early         | true   // It would be direct, but it was sent before its version was issued.
  placeholder   | true   // It went to an address that this home and too many others list.
  unlisted      | true   // It went to an address that the home doesn't list.
  shared        | false  // It went to someone else, at an address that this home has on file too.
}

// The route of a home's own message or contact, going by its address alone.
pub table route_by_address(is_listed: Bool, is_placeholder: Bool) -> Route {
  true  | false => :direct
  true  | true  => :placeholder
  false | _     => :unlisted
}

pub spec fn is_filed<T: Equal>(by_home: Map<Text, List<T>>, household: Text, attempt: T) -> Bool {
  by_home.get(household) is some(attempts) and attempts.has(attempt)
}
