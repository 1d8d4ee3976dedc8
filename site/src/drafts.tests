import ./sample

test "each of the sample's moments comes through its form unchanged" {
  before = sample.last_harvest()
  var after = copy before
  for id, tag in before.tags { expect of_tag(id, tag).save(edit after) == tag.place }
  expect after == before
}
