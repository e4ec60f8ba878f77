test "a history tells of each change, oldest first" {
  var history = History.new("v1", "fax")
  history.set_name("v2", "telefax")
  history.retire("v3")
  expect not history.is_live() and history.name() == "telefax"

  history.set_name("v4", "fax")
  expect history.is_live() and history.names() == ["fax", "telefax"]
  expect "{history}"
    == "added as fax in v1, renamed to telefax in v2, retired in v3, restored as fax in v4"
}

test "a revision that changes nothing isn't recorded" {
  var history = History.new("v1", "fax")
  history.set_name("v2", "fax")
  history.retire("v3")
  history.retire("v4")
  expect "{history}" == "added as fax in v1, retired in v3"
}
