import ./message { Result }

fn sent(
  second: Int,
  channel: Channel,
  outcomes: [(Int, Outcome)],
  version: Version = 1,
  guardian: Str = "Ana",
) -> Attempt {
  message = Message {
    id: "m{second}",
    sent_at: Moment.epoch() + 1s * second,
    version,
    guardian,
    channel,
    to: "555-0101",
    results: outcomes.map(((at, outcome)) => Result { at: Moment.epoch() + 1s * at, outcome }),
  }

  Attempt { message, route: :direct }
}

fn causes(attempts: [Attempt]) -> List<Cause?> {
  trails(attempts).flat_map(trail => trail.steps.map(step => step.cause))
}

test "a fallback follows a failure, or a message that got no result" {
  attempts = [sent(0, :text, [(2, :bounced)]), sent(3, :email, [(4, :sent)]), sent(300, :call, [])]
  expect causes(attempts)
    == [none, Cause { channel: :text, outcome: :bounced }, Cause { channel: :email, outcome: none }]
}

test "a cause is what was known when the fallback was sent" {
  expect causes([sent(0, :email, [(900, :delivered)]), sent(60, :call, [])])
    == [none, Cause { channel: :email, outcome: none }]
}

test "messages that go out together aren't fallbacks" {
  expect causes([sent(0, :text, [(90, :bounced)]), sent(59, :email, [])]) == [none, none]
}

test "a message to someone who has heard isn't a fallback" {
  attempts = [
    sent(0, :text, [(5, :delivered)]),
    sent(1, :email, [(5, :bounced)]),
    sent(99, :call, []),
  ]
  expect causes(attempts) == [none, none, none]
}

test "a later result doesn't make a fallback of a message to someone who had heard" {
  (first, later): (Outcome, Outcome) =
    each((:delivered, :delivered), (:confirmed, :delivered), (:delivered, :bounced))
  expect causes([sent(0, :text, [(5, first), (900, later)]), sent(99, :call, [])]) == [none, none]
}

test "each version and each guardian has its own trail" {
  attempts = [
    sent(0, :text, [(2, :bounced)]),
    sent(90, :call, [], version: 2),
    sent(95, :call, [], guardian: "Sam"),
  ]
  expect trails(attempts).size == 3
  expect causes(attempts) == [none, none, none]
}

test "a message's final outcome agrees with whether it was received" {
  expect final_outcome(sent(0, :text, [(1, :sent)]).message) is none
  expect final_outcome(sent(0, :text, [(1, :delivered), (2, :bounced)]).message) == :bounced
  expect final_outcome(sent(0, :call, [(1, :voicemail), (2, :busy)]).message) == :voicemail
  expect final_outcome(sent(0, :text, [(1, :confirmed), (2, :delivered)]).message) == :confirmed
}
