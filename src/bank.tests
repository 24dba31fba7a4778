import ./samples { bank_terms, new_bank }

// Returns the verdict on each of these surveys, made in turn.
fn verdicts(start: Bank, findings: [Finding]) -> List<SurveyVerdict> {
  var current = copy start, all = List<SurveyVerdict>()
  for finding in findings {
    surveyed = survey(current, finding)
    all.push(surveyed.verdict)
    current = surveyed.bank
  }

  all
}

test "rounding the running total loses nothing" {
  expect verdicts(new_bank(), [:pass(1), :pass(2), :pass(3)])
    == [:accepted(150), :accepted(350), :accepted(501)]
  expect verdicts(new_bank(bank_terms(total: 1)), [:pass(1), :pass(2), :pass(3)])
    == [:accepted(0), :accepted(0), :accepted(1)]
}

test "milestones pass once each, in order" {
  wrong: SurveyVerdict = :refused(:wrong_milestone)
  expect verdicts(new_bank(), [:pass(0), :pass(2), :pass(1), :pass(1)])
    == [wrong, wrong, :accepted(150), wrong]
  expect verdicts(new_bank(bank_terms(9, [100])), [:pass(1), :pass(2)]) == [:accepted(9), wrong]
}

test "a failure is always accepted, and one clear lifts them all" {
  expect verdicts(new_bank(), [:failure, :pass(1), :pass(9), :clear, :clear])
    == [:accepted(0), :refused(:frozen), :refused(:frozen), :accepted(0), :refused(:not_frozen)]
  expect verdicts(new_bank(), [:pass(1), :failure, :failure, :clear, :pass(2), :failure]) == [
    :accepted(150),
    :accepted(150),
    :accepted(0),
    :accepted(150),
    :accepted(350),
    :accepted(500),
  ]
}

test "surveys leave reserved credits alone" {
  bank = survey(new_bank(), :pass(1)).bank.after_reserving(40)
  expect verdicts(bank, [:failure, :failure, :clear, :pass(2), :failure])
    == [:accepted(110), :accepted(0), :accepted(110), :accepted(350), :accepted(460)]
}
