import system { FakeLog, FakeStdout }

test "the desk's tickets follow its edits" {
  var stdout = FakeStdout.new()
  code = with Console = edit stdout, Log = FakeLog.new() { main() }
  expect code == 0
  expect stdout.out.utf8_lossy() == """
    Retitle #1 (0 evaluations)
    Give #3 an owner (2 evaluations)
      #3: On call -> Accounts
    #3 is in Accounts, as it matches "billing"
      "urgent" turned it down for its owner
    Preview a rule for refunds (3 evaluations)
      #2: Accounts -> Refunds
      #3: Accounts -> Refunds
      #4: Triage -> Refunds
    Pin #3 (0 evaluations)
    Add the rule (2 evaluations)
      #2: Accounts -> Refunds
      #4: Triage -> Refunds
    Move it to the end (2 evaluations)
      #2: Refunds -> Accounts
    On call: [1]
    Accounts: [2, 3]
    Refunds: [4]
    Triage: []

    """
}
