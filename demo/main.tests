import system { FakeStdout }

test "the demo tells its story" {
  var stdout = FakeStdout.new()
  code = with Console = edit stdout { main() }
  expect code == 0
  expect stdout.out.utf8_lossy().lines() == [
    "Version 2 renames email and drops fax:",
    "User.mail = 2: renamed",
    "User.fax = 3: retired",
    "",
    "Version 3 asks for the number that fax had:",
    "User: age can't have the number of fax = 3 (string, published in 1.0): "
      + "added as fax in v1, retired in v2",
    "",
    "A branch is merged before its field is published:",
    "User.avatar (theirs) moves from 4 to 5",
    "",
    "If it had been published first:",
    "User: two published fields claim the number 4",
    "  ours:   phone = 4 (string, published in 2.0): added as phone in add-phone",
    "  theirs: avatar = 4 (string, published in 2.0-beta): added as avatar in add-avatar",
  ]
}
