// What the district announced, to which schools, and how it was corrected.

import csv
import time
import ./message { Message, Version }
import ./roster { Child, Home, Roster, school_key }
import ./sheet { Filled, Place }

pub data Edition { version: Version, issued: Moment, offset: time.Offset, text: Text }

pub type Bulletin {
  pub readonly current: Edition,
  pub readonly issued: Map<Int, Moment> = Map(),  // by version
  is_for_all: Bool = false,
  school_keys: Set<Text> = Set(),
}
  // The current version is the highest, whatever the order of the rows.
  claim every version, _ in @issued { version <= @current.version }

data BulletinRow { bulletin: Filled, version: Version, issued: Text, schools: Text, text: Filled }
BulletinRow is csv.Csv

// Returns the bulletins by their ids.
pub fn read_bulletins(text: Str, roster: Roster) -> Map<Text, Bulletin> {
  var bulletins = Map<Text, Bulletin>()
  sheet.each_row<BulletinRow>("bulletins.csv", text, (row, place) => {
    add_row(edit bulletins, row, roster, place)
  })

  if bulletins.is_empty() {
    fail Place { file: "bulletins.csv", line: 1 }.problem("there are no bulletins")
  }

  bulletins
}

// A row's list of schools includes the one that has this key.
spec fn names(schools: [Text], key: Text) -> Bool {
  any school in schools { school_key(school) == "all" or school_key(school) == key }
}

fn add_row(edit bulletins: Map<Text, Bulletin>, row: BulletinRow, roster: Roster, place: Place) {
  // A bulletin covers the schools that its rows name, and no others.
  claim if succeeds {
    bulletins.get(row.bulletin) is some(now) and every key: Text {
      now.covers(key)
        == (names(sheet.items(row.schools), key)
          or ((old bulletins).get(row.bulletin) is some(had) and had.covers(key)))
    }
  }

  // Its current version is the highest that a row gives.
  claim if succeeds {
    bulletins.get(row.bulletin) is some(now)
      and now.current.version
        == if (old bulletins).get(row.bulletin) is some(had) {
          max(had.current.version, row.version)
        } else {
          row.version
        }
  }

  // The words that staff read out are those of that version's row.
  claim if succeeds and bulletins.get(row.bulletin) is some(now) {
    if (old bulletins).get(row.bulletin) is some(had) and had.current.version >= row.version {
      now.current == had.current
    } else {
      now.current.text == row.text
    }
  }

  // Each version keeps the time that its own row gives.
  claim if succeeds and bulletins.get(row.bulletin) is some(now) {
    every version: Int {
      now.issued.get(version)
        == if version == row.version {
          some(sheet.read_time(row.issued, place).0)
        } else if (old bulletins).get(row.bulletin) is some(had) {
          had.issued.get(version)
        } else {
          none
        }
    }
  }

  claim every other: Text {
    other == row.bulletin or identical(bulletins.get(other), (old bulletins).get(other))
  }

  (issued, offset) = sheet.read_time(row.issued, place)
  edition = Edition { version: row.version, issued, offset, text: row.text }
  edit bulletin = bulletins.get_or_insert(row.bulletin, Bulletin { current: edition })
  if bulletin.has_version(row.version) {
    fail place.problem("{row.bulletin} already has a version {row.version}")
  }

  bulletin.add_edition(edition)
  bulletin.add_schools(sheet.items(row.schools), roster, place)
}

fn Bulletin.add_edition(edit self, edition: Edition) {
  if edition.version > @current.version { @current = edition }
  @issued[edition.version] = edition.issued
}

// A school stays once any version has named it, since its families need to hear that it was
// dropped. A misspelled one is refused, or its homes would be missing from the call list.
fn Bulletin.add_schools(edit self, schools: [Text], roster: Roster, place: Place) {
  claim @current == old @current and @issued == old @issued
  claim if succeeds {
    every key: Text {
      @covers(key) == ((old self).covers(key) or names(schools, key))
    }
  }

  if schools.is_empty() {
    fail place.problem("schools: name at least one, or write all")
  }

  for at, school in schools {
    invariant every key: Text {
      @covers(key) == ((old self).covers(key) or names(schools[..at], key))
    }

    if school_key(school) == "all" {
      @is_for_all = true
    } else if roster.has_school(school) {
      @school_keys.add(school_key(school))
    } else {
      fail place.problem("no student attends a school called {school}")
    }
  }
}

pub fn Bulletin.has_version(self, version: Version) -> Bool { @issued.has(version) }

pub spec fn Bulletin.was_issued_after(self, message: Message) -> Bool {
  any version, at in @issued { version == message.version and at > message.sent_at }
}

// Such a message may be left from an earlier bulletin that had the same id.
pub fn Bulletin.is_too_early(self, message: Message) -> Bool {
  claim result == @was_issued_after(message)

  @issued.get(message.version) is some(issued) and message.sent_at < issued
}

pub spec fn Bulletin.covers(self, key: Text) -> Bool { @is_for_all or @school_keys.has(key) }

pub fn Bulletin.is_for(self, home: Home) -> Bool {
  claim result == any child in home.children { @covers(child.school_key) }

  home.children.any(child => @is_for_child(child))
}

pub fn Bulletin.is_for_child(self, child: Child) -> Bool {
  @is_for_all or @school_keys.has(child.school_key)
}
