// Asking before something is deleted. Each of the `losses` is a sentence on what would go with it.
import widgets/dialog
import ./project
import ./rules/refusals { Refusal }

pub fn loss_of_moments(count: Int) -> List<Text> {
  if count == 0 { return [] }
  ["{count.with_noun("tagged moment", "tagged moments")} will be deleted too."]
}

// It only asks if there are losses.
pub fn is_agreed(name: Text, losses: List<Text>) -> Bool {
  if losses.is_empty() { return true }
  detail = losses.join(" ")
  await dialog.confirm("Delete {name}?", detail: detail, accept: "Delete", is_destructive: true)
}

// Asks, and then deletes from the film that it asked about. It's for a control that has nowhere of
// its own to explain a refusal.
pub fn delete_or_warn(name: Text, losses: List<Text>, delete: fn() fails Refusal) {
  begun_in = project.film_id
  if not await is_agreed(name, losses) { return }
  {
    project.check_film(begun_in)
    delete()
  } catch refusal {
    project.warn(refusal.reason)
  }
}
