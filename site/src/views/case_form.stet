// The dialog for entering a case, or changing one.
import unicode
import widgets/dialog
import widgets/toasts
import ../editors
import ../rules/cases { Case, Centimeters, Department, Kilograms, Tipping }
import ../rules/names
import ../session

type Copies = Int where 1 <= it <= 50, "must be 1 to 50"

// With no `original`, it's for a new case.
pub view CaseForm(original: Case?) {
  var name: Text = original?.name else ""
  var department = original?.department else Department.audio
  var length: Centimeters? = original?.length
  var width: Centimeters? = original?.width
  var height: Centimeters? = original?.height
  var weight: Kilograms? = original?.weight
  var tipping = original?.tipping else Tipping.upright
  var stays_on_floor = original?.stays_on_floor else false
  var bears_nothing = original?.bears_nothing else false
  var copies: Copies? = 1

  live entered: Case? = Case {
    id: original?.id else 0,
    name: unicode.trim(@name),
    department: @department,
    length: try @length,
    width: try @width,
    height: try @height,
    weight: try @weight,
    tipping: @tipping,
    stays_on_floor: @stays_on_floor,
    bears_nothing: @bears_nothing,
  }

  // Copies are numbered, so none of them gets the name that was typed.
  live namesake = if @copies == 1 {
    names.namesake(session.current.cases, @name, except: original?.id)
  } else {
    none
  }

  // The reason isn't given before then, since "Sub" may be on its way to "Sub 2".
  var has_tried_to_save = false

  fn save() {
    case = @entered else return
    @has_tried_to_save = true
    if @namesake is not none { return }
    if original is none {
      add(case, @copies else return)
    } else {
      _ = editors.finish(draft => draft.update(case))
    }
  }

  title = if original is none { "Add a case" } else { "Edit case" }

  <dialog.AlertDialog aria-label={title} on.close={editors.close()}>
    <form on.submit={save()}>
      <h2>{title}</h2>
      <div class="fields">
        <label class="double">
          "Name" <input required pattern=".*\\S.*" maxlength="60" autofocus value={edit @name}/>
        </label>
        <label class="double">
          "Department"
          <select value={edit @department}>
            for choice in Department.all { <option value={choice.name}>{choice.label}</option> }
          </select>
        </label>
        <label>"Length, cm" <input required inputmode="numeric" value={edit @length}/></label>
        <label>"Width, cm" <input required inputmode="numeric" value={edit @width}/></label>
        <label>"Height, cm" <input required inputmode="numeric" value={edit @height}/></label>
        <label>"Weight, kg" <input required inputmode="numeric" value={edit @weight}/></label>
        <small class="whole muted">
          "Measure it standing on its wheels, and include them in the height."
        </small>
        <label class="double">
          "Allowed positions"
          <select value={edit @tipping}>
            for choice in Tipping.all { <option value={choice.name}>{choice.label}</option> }
          </select>
        </label>
        if original is none {
          <label class="double">
            "How many" <input required inputmode="numeric" value={edit @copies}/>
          </label>
        }
      </div>
      <label><input type="checkbox" checked={edit @stays_on_floor}/>"Stays on the floor"</label>
      <label><input type="checkbox" checked={edit @bears_nothing}/>"Nothing may go on top"</label>
      if @has_tried_to_save and @namesake is some(other) {
        <p class="alert danger" role="alert">
          "Another case is called {unicode.trim(other.name)}. The crew knows a case only by its name."
        </p>
      }
      <footer>
        if original is some(case) {
          <button type="button" class="ghost danger apart" on.click={delete(case)}>
            "Delete case"
          </button>
        }
        <button type="button" on.click={editors.close()}>"Cancel"</button>
        <button class="primary">
          if original is none { "Add to the dock" } else { "Save" }
        </button>
      </footer>
    </form>
  </dialog.AlertDialog>
}

fn add(case: Case, copies: Copies) {
  _ = editors.finish(draft => {
    if copies == 1 { _ = draft.add(case) } else { draft.add_copies(case, copies) }
  })

  newest = session.current.cases.last() else panic("a case was just added")
  session.select(newest.id)
  Window.scroll_into_view("case-{newest.id}")
}

fn delete(case: Case) {
  if not editors.finish(draft => draft.remove(case.id)) { return }
  session.select(none)
  toasts.show("Deleted {case.name}. Undo brings it back.")
}
