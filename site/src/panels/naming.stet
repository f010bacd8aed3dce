// The map's title, and a dialog for changing it and the harbors' names.
import icons { Icon }
import widgets/dialog
import ../controls { Order, ask }
import ../names { name_from }
import ../play
import ../sounding

pub view Title() {
  var is_naming = false

  <div class="title">
    <h2 dir="auto">{play.report.title}</h2>
    <button class="ghost small" disabled={play.has_gpu != true} on.click={@is_naming = true}>
      <Icon name={icons.pencil}/>
      "Rename"
    </button>
  </div>
  if @is_naming { <NamesDialog on.close={@is_naming = false}/> }
}

// One field. It's for the title if it has no harbor's id.
data Entry {
  harbor: Int?,
  label: Text,
  hint: Text = "",
  before: Text,
  typed: Text,
  refusal: Text = "",
}

fn present_entries() -> List<Entry> {
  title = play.report.title
  var entries: List<Entry> = [Entry { harbor: none, label: "Title", before: title, typed: title }]
  for harbor in play.report.harbors {
    (name, hint) = (harbor.name, sounding.latitude_at(harbor.cell))
    entries.push(Entry { harbor: harbor.id, label: name, hint, before: name, typed: name })
  }

  entries
}

view NamesDialog(on.close) {
  var entries = present_entries()

  // Nothing is renamed until every name is good. A field that she left alone asks for nothing, in
  // case another tab has changed that name meanwhile.
  fn submit() {
    var orders = List<Order>()
    for edit entry in @entries {
      entry.refusal = ""
      name = name_from(entry.typed) catch fault {
        entry.refusal = fault.reason
        continue
      }

      if name == entry.before { continue }
      orders.push(
        if entry.harbor is some(id) { :rename_harbor(id, name) } else { :set_title(name) }
      )
    }

    if @entries.find_where(entry => entry.refusal != "") is some(refused) {
      return Window.focus("name-{refused}")
    }

    for order in orders { ask(order) }
    on.close()
  }

  <dialog.Dialog class="naming" aria-label="Names" on.close={on.close()}>
    <form on.submit={submit()}>
      <h2>"Name the map and its harbors"</h2>
      <div class="names">
        for k, entry in @entries key k {
          <label>
            <span><bdi>{entry.label}</bdi> <span class="muted">" {entry.hint}"</span></span>
            <input
              id="name-{k}"
              dir="auto"
              autocomplete="off"
              aria-invalid={entry.refusal != ""}
              value={edit @entries[k].typed}
            />
            if entry.refusal != "" { <small class="danger" role="alert">{entry.refusal}</small> }
          </label>
        }
      </div>
      <footer>
        <button type="button" on.click={on.close()}>"Cancel"</button>
        <button class="primary">"Use these names"</button>
      </footer>
    </form>
  </dialog.Dialog>
}
