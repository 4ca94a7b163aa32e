// Splits the call list among the schools, so that each office can phone its own families.

import ./bulletins { Bulletin }
import ./histories { History }
import ./roster { Home, Roster, school_key }

// The school is a key of the roster's, or none for the homes that have no child.
pub data Group { school: Text?, entries: List<History> }

// Siblings make one entry, so just one school can have it. A school that the bulletin is for comes
// first, since another's office may not know that there's a list to work through.
fn calling_school(home: Home, bulletin: Bulletin) -> Text? {
  child = home.children.first_where(each => bulletin.is_for_child(each)) else home.children.first()
  school_key((try child).school)
}

// The groups are in the roster's order of schools, and each keeps the order of the list.
pub fn by_school(to_call: [History], bulletin: Bulletin, roster: Roster) -> List<Group> {
  entries_at = to_call.group_by(entry => calling_school(entry.home, bulletin))
  schools = roster.schools.keys().map(key => some(key)) + [none]
  schools.filter_map(school => Group { school, entries: try entries_at.get(school) })
}
