// Forms for typing counts in, one link at a time.
import unicode
import widgets/combobox { Combobox }
import ../project
import ../rules/direction { isolated }
import ../rules/fields
import ../selection
import ../wording
import ./paths { Paths }

// These outlast the form, which makes way for whatever is selected.
var from_text = ""
var to_text = ""
var count_text = ""

pub view LinkForm() {
  var problem: Text? = none
  var news = ""
  live known = project.recorded.count(unicode.trim(@from_text), unicode.trim(@to_text))

  fn add() {
    (@problem, @news) = (none, "")
    added = add_link() catch mistake {
      @problem = mistake.explain()
      return
    }

    @news = added else return
    (@from_text, @to_text, @count_text) = ("", "", "")
    Window.focus("link-from")
  }

  <form class="link-form" aria-label="Add a link" on.submit={add()}>
    <NameField id="link-from" label="Module" text={edit @from_text}/>
    <NameField id="link-to" label="uses" text={edit @to_text}/>
    <div class="field">
      <label for="link-count">"times"</label>
      <input
        id="link-count"
        inputmode="numeric"
        autocomplete="off"
        placeholder="1"
        value={edit @count_text}
      />
    </div>
    <p class="muted" role="status">
      if @known > 0 {
        "This replaces the count of {@known.with_commas()}."
      } else {
        <Paths text={@news}/>
      }
    </p>
    <button class="small">"Record"</button>
    if @problem is some(message) {
      <p class="danger problem" role="alert"><Paths text={message}/></p>
    }
  </form>
}

// Returns a sentence about what was recorded, if anything was. With only one name, that's a module
// with no links.
fn add_link() -> Text? fails fields.Mistake {
  from = fields.read_name(@from_text)
  if @to_text.is_blank() and @count_text.is_blank() {
    project.add_module(from)
    return "{isolated(from)} is a module."
  }

  to = fields.read_name(@to_text)
  count = if @count_text.is_blank() { 1 } else { fields.read_count(@count_text) }
  if not project.set_count(from, to, count) { return none }
  "{wording.uses(from, to, count)}."
}

view NameField(id: HtmlName, label: Str, edit text: Text) {
  live known = if @text.is_blank() { [] } else { project.names_like(@text) }

  <div class="field">
    <label for={id}>{label}</label>
    <Combobox
      id={id}
      text={@text}
      options={@known}
      on.input={@text = value}
      on.pick={@text = value}
    >
      view row(name) { {name} }
    </Combobox>
  </div>
}

pub view CountForm(from: Text, to: Text) {
  var problem: Text? = none
  live shown = selection.typed_count else "{project.recorded.count(from, to)}"

  task drop_problem {
    run while selection.typed_count is none

    @problem = none
  }

  fn save() {
    @problem = none
    _ = project.set_count(
      from,
      to,
      if @shown.is_blank() { 0 } else { fields.read_count(@shown) },
    ) catch mistake {
      @problem = mistake.explain()
      return
    }

    selection.type_count(none)
    Window.focus("matrix")
  }

  if selection.has_count {
    <form class="count-form" on.submit={save()}>
      <label for="count">"Recorded count"</label>
      <input
        id="count"
        inputmode="numeric"
        autocomplete="off"
        value={@shown}
        on.input={selection.type_count(value)}
      />
      <button class="small" disabled={selection.typed_count is none}>"Save"</button>
      if @problem is some(message) {
        <p class="danger problem" role="alert"><Paths text={message}/></p>
      }
    </form>
  } else {
    <p class="muted">
      "This cell adds up merged modules. To change a count, take the merge off the work list."
    </p>
  }
}
