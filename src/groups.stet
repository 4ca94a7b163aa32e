// Splits the call list among the schools, so that each office can phone its own families.

import ./bulletins { Bulletin }
import ./histories { History }
import ./roster { Home, Roster }

// The school is a key of the roster's, or none for the homes that have no child.
pub data Group { school: Text?, entries: List<History> }

// Siblings make one entry, so just one school can have it. A school that the bulletin is for comes
// first, since another's office may not know that there's a list to work through.
pub fn calling_school(home: Home, bulletin: Bulletin) -> Text? {
  claim (result is none) == home.children.is_empty()
  claim if result is some(key) {
    (any child in home.children { child.school_key == key })
      and bulletin.covers(key) == bulletin.is_for(home)
  }

  // Rule 5. The first child who attends such a school decides, or else the first child.
  claim every at, child in home.children {
    if bulletin.covers(child.school_key)
        and home.children[..at].all(earlier => not bulletin.covers(earlier.school_key)) {
      result == child.school_key
    }
  }

  claim if not bulletin.is_for(home) { result == home.children.first()?.school_key }

  child = home.children.first_where(each => bulletin.is_for_child(each)) else home.children.first()
  child?.school_key
}

// The groups are in the roster's order of schools, and each keeps the order of the list.
pub fn by_school(to_call: [History], bulletin: Bulletin, roster: Roster) -> List<Group> {
  proved require every entry in to_call { roster.knows_schools_of(entry.home) }

  // A group has just its own school's entries, and at least one.
  claim every group in result {
    not group.entries.is_empty()
      and identical(
        group.entries,
        to_call.filter(entry => calling_school(entry.home, bulletin) == group.school),
      )
  }

  // No school has two groups, and no entry is lost or repeated.
  claim result.all_distinct(group => group.school)
  claim every household: Text {
    result.sum(group => group.entries.count(entry => entry.household == household))
      == to_call.count(entry => entry.household == household)
  }

  entries_at = to_call.group_by(entry => calling_school(entry.home, bulletin))
  schools = roster.schools.keys().map(key => some(key)) + [none]
  prove schools.all_distinct(school => school)
  prove every entry in to_call { schools.has(calling_school(entry.home, bulletin)) }

  var groups = List<Group>()
  for at, school in schools {
    invariant every group in groups { schools[..at].has(group.school) }
    invariant groups.all_distinct(group => group.school)
    invariant every household: Text {
      groups.sum(group => group.entries.count(entry => entry.household == household))
        == entries_under(schools[..at], household, to_call, bulletin)
    }

    prove every household: Text {
      entries_under(schools[..at + 1], household, to_call, bulletin)
        == entries_under(schools[..at], household, to_call, bulletin)
          + to_call
            .filter(entry => calling_school(entry.home, bulletin) == school)
            .count(entry => entry.household == household)
    } by {
      one_more_school(schools[..at], school, household, to_call, bulletin)
    }

    entries = entries_at.get(school) else continue
    groups.push(Group { school, entries })
  }

  groups
}

spec fn entries_under(
  schools: [Text?],
  household: Text,
  to_call: [History],
  bulletin: Bulletin,
) -> Int {
  to_call.count(
    entry => entry.household == household and schools.has(calling_school(entry.home, bulletin))
  )
}

proof fn one_more_school(
  done: [Text?],
  school: Text?,
  household: Text,
  to_call: [History],
  bulletin: Bulletin,
) {
  require not done.has(school)

  claim entries_under(done + [school], household, to_call, bulletin)
    == entries_under(done, household, to_call, bulletin)
      + to_call
        .filter(entry => calling_school(entry.home, bulletin) == school)
        .count(entry => entry.household == household)

  if not to_call.is_empty() {
    one_more_school(done, school, household, to_call[..to_call.size - 1], bulletin)
  }
}
