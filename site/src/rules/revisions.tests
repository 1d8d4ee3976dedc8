import ./helpers { film_with, one, tag_at }

test "a line that both sides changed is refused, unless they agree" {
  opened = tag_at(one, 0, :shown)
  var made = film_with([Tag { ..opened, line: "Theirs" }])
  id = made.tags.keys()[0]
  expect revise_tag(edit made, id, opened, Tag { ..opened, line: "Mine" }) fails :clash
  revise_tag(edit made, id, opened, Tag { ..opened, line: "Theirs", is_secret: true })
  expect made.tags[id] == Tag { ..opened, line: "Theirs", is_secret: true }
}
