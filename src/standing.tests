import ./message { Result }

fn attempt(version: Version, outcome: Outcome, minute: Int, route: Route = :direct) -> Attempt {
  message = Message {
    id: "m{minute}",
    sent_at: Moment.epoch(),
    version,
    guardian: "G1",
    channel: :text,
    to: "555-0101",
    results: [Result { at: Moment.epoch() + 1m * minute, outcome }],
  }

  Attempt { message, route }
}

fn id_of(last: Receipt, attempts: [Attempt]) -> Text {
  attempts.first_where(each => each.receipt() == last)?.message.id else panic("it's one of these")
}

// The standing when version 2 is current, with the message that decided it.
fn verdict(attempts: [Attempt]) -> Text {
  match standing(receipts(attempts, []), 2) {
    :missed => "missed"
    :outdated(last) => "outdated by {id_of(last, attempts)}"
    :reached(last) => "reached by {id_of(last, attempts)}"
  }
}

test "a home that received nothing is missed" {
  expect verdict([]) == "missed"
  expect verdict([attempt(1, :bounced, 1), attempt(2, :sent, 2)]) == "missed"
}

test "the latest delivery decides" {
  expect verdict([attempt(1, :delivered, 1), attempt(2, :delivered, 2)]) == "reached by m2"
  expect verdict([attempt(1, :delivered, 1), attempt(2, :sent, 2)]) == "outdated by m1"
  expect verdict([attempt(1, :delivered, 3), attempt(2, :confirmed, 2)]) == "outdated by m3"
  expect verdict([attempt(2, :delivered, 4), attempt(1, :delivered, 3), attempt(2, :delivered, 2)])
    == "reached by m4"
}

test "a tie goes to the superseded version, in either order" {
  expect verdict([attempt(1, :delivered, 2), attempt(2, :delivered, 2)]) == "outdated by m2"
  expect verdict([attempt(2, :delivered, 2), attempt(1, :delivered, 2)]) == "outdated by m2"
}

test "a message that may not have reached the home counts only against it" {
  route: Route = each(:shared, :unlisted, :placeholder, :early)
  expect verdict([attempt(2, :delivered, 2, route)]) == "missed"
  expect verdict([attempt(1, :delivered, 1, route)]) == "missed"
  expect verdict([attempt(1, :delivered, 1), attempt(2, :delivered, 2, route)]) == "outdated by m1"
  expect verdict([attempt(2, :delivered, 2), attempt(1, :delivered, 3, route)]) == "outdated by m3"
}
