import test_tabs { css, open_tab }
import ../helpers { pick }

with test_tabs

test "wherever people are picked, a name that's left in the field isn't dropped in silence" {
  (opener, field, closer) = each(
    ("Tag a moment", "Who’s there", "Save"),
    ("Cast & facts", "Who always knew Walter is dying", "Done"),
  )

  // Part of a name, a stranger's, and nothing, after someone who was picked properly.
  typed = each("Nor", "Ida", "")
  tab = open_tab("/")
  tab.click(opener)
  pick(tab, field, "Theo")
  if not typed.is_empty() {
    tab.type(field, typed)
    tab.press("tab")
  }

  tab.click(closer)
  if typed.is_empty() {
    expect tab.count(css("dialog")) == 0 and not tab.screen().contains("from the list")
  } else {
    expect tab.screen().contains("“{typed}”") and tab.screen().contains("from the list")
  }
}
