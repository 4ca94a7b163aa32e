fn at(minute: Int, outcome: Outcome) -> Result {
  Result { at: Moment.epoch() + 1m * minute, outcome }
}

test "a message that was merely sent isn't received" {
  expect receipt([]) is none
  outcome: Outcome = each(:sent, :bounced, :voicemail_full, :no_answer, :busy)
  expect receipt([at(1, :sent), at(2, outcome)]) is none
}

test "a delivery, an answer, a voicemail or a confirmation is a receipt" {
  outcome: Outcome = each(:delivered, :answered, :voicemail, :confirmed)
  expect receipt([at(1, :sent), at(2, outcome)]) == at(2, outcome)
}

test "a bounce takes back a delivery, unless the delivery came later" {
  expect receipt([at(1, :delivered), at(2, :bounced)]) is none
  expect receipt([at(2, :delivered), at(2, :bounced)]) is none
  expect receipt([at(3, :delivered), at(2, :bounced)]) == at(3, :delivered)
}

test "a full mailbox takes back an answer or a voicemail, unless that came later" {
  outcome: Outcome = each(:answered, :voicemail)
  expect receipt([at(1, outcome), at(2, :voicemail_full), at(3, :busy)]) is none
  expect receipt([at(2, outcome), at(2, :voicemail_full)]) is none
  expect receipt([at(3, outcome), at(2, :voicemail_full)]) == at(3, outcome)
  expect receipt([at(1, outcome), at(2, :confirmed), at(3, :voicemail_full)]) == at(2, :confirmed)
}

test "nothing else takes back an answer, and nothing a confirmation" {
  expect receipt([at(1, :answered), at(2, :no_answer), at(3, :bounced)]) == at(1, :answered)
  expect receipt([at(1, :delivered), at(2, :confirmed), at(3, :bounced)]) == at(2, :confirmed)
}

test "a message is dated by its latest delivery, or else by its first confirmation" {
  expect receipt([at(5, :delivered), at(1, :delivered), at(9, :confirmed)]) == at(5, :delivered)
  expect receipt([at(9, :confirmed), at(4, :confirmed)]) == at(4, :confirmed)
}
