import system { FakeLog, FakeStdout }

test "the desk's tickets follow its edits" {
  var stdout = FakeStdout.new()
  code = with Console = edit stdout, Log = FakeLog.new() { main() }
  expect code == 0
  expect stdout.out.utf8_lossy() == """
    Retitle #1 (0 evaluations)
    Give #3 an owner (2 evaluations)
      #3: On call -> Accounts
    #3 is in Accounts, as it matches "billing"
      "urgent" turned it down for its owner
    Preview a rule for refunds (3 evaluations)
      #2: Accounts -> Refunds
      #3: Accounts -> Refunds
      #4: Triage -> Refunds
    Pin #3 (0 evaluations)
    Add the rule (2 evaluations)
      #2: Accounts -> Refunds
      #4: Triage -> Refunds
    Move it to the end (2 evaluations)
      #2: Refunds -> Accounts
    Add a rule for tickets four hours old (2 evaluations)
    Wake at minute 250 (1 evaluation)
      #2: Accounts -> Late
    Wake at minute 270 (1 evaluation)
      #4: Refunds -> Late
    On call: [1]
    Late: [2, 4]
    Accounts: [3]
    Refunds: []
    Triage: []

    """
}
