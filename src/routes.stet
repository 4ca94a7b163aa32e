// The ways in which a message or a contact can bear on a home.

pub type Route =
  | own          // It went to one of the home's guardians, at an address that the home has on file.
  | early        // It would be :own, but it was sent before its version was issued.
  | placeholder  // It went to one of them, at an address that this home and too many others list.
  | unlisted     // It went to one of them, at an address that the home doesn't list.
  | shared       // It went to someone else, at an address that this home has on file too.

pub table addressee_route(is_listed: Bool, is_placeholder: Bool, is_early: Bool) -> Route {
  true  | false | false => :own
  true  | false | true  => :early
  true  | true  | _     => :placeholder
  false | _     | _     => :unlisted
}

pub spec fn is_filed<T: Equal>(by_home: Map<Text, List<T>>, household: Text, attempt: T) -> Bool {
  by_home.get(household) is some(attempts) and attempts.has(attempt)
}
