// A field for choosing some of the film's characters. `on.search` is given the text that's in the
// field, which looks as if it has been entered but isn't chosen, so a form mustn't just ignore it.
import text_search
import widgets/combobox { MultiSelect, Option }
import ../project
import ../rules/tags { CharacterId }

pub view PeoplePicker(
  label: Str,
  chosen: [CharacterId],
  on.change: List<CharacterId>,
  on.search: Text,
  except: CharacterId? = none,
) {
  var typed = ""
  live cast = project.current.characters.filter((id, _) => id != except)
  live picked = @cast.filter((id, _) => chosen.has(id)).map(option_for)
  live offered = @cast.filter((_, name) => text_search.contains(name, @typed)).map(option_for)

  <MultiSelect
    aria-label={label}
    placeholder={if @picked.is_empty() { "Nobody" } else { "" }}
    chosen={@picked}
    options={@offered}
    on.search={
      @typed = value
      on.search(@typed)
    }
    on.change={on.change(value.map(character_for))}
  />
}

fn option_for(id: CharacterId, name: Text) -> Option { Option { value: "{Int(id)}", label: name } }

fn character_for(option: Option) -> CharacterId {
  CharacterId(option.value.to_int() else panic("an option's value is a character's id"))
}
