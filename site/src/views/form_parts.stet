// What the forms for a scene, a moment and a version have in common.
import ../editing
import ../project
import ../rules/refusals { Refusal }

// A form's edit is for the film that it was opened in, since its ids would name other things in
// another. One that holds none of a film's ids `suits_any_film`.
pub helper form_state(suits_any_film: Bool = false) {
  var begun_in = project.film_id
  pub var problem = ""
  pub live is_film_replaced = project.film_id != @begun_in

  pub fn refuse(reason: Text) { @problem = reason }

  // Makes the edit and closes the form, or else leaves it open and says why.
  pub fn submit(make_edit: fn() fails Refusal) {
    {
      if not suits_any_film { project.check_film(@begun_in) }
      make_edit()
    } catch refusal {
      return refuse(refusal.reason)
    }

    editing.close_form()
  }
}

// The form's problem and its buttons, which begin with any that it's given.
pub view FormEnd(form: form_state, children: view()) {
  if not form.problem.is_empty() { <p class="alert danger" role="alert">{form.problem}</p> }
  <footer>
    children()
    <button type="button" on.click={editing.close_form()}>"Cancel"</button>
    <button class="primary">"Save"</button>
  </footer>
}
