// The dialog for choosing a truck, or entering one.
import widgets/dialog
import ../editors
import ../rules/truck { Truck }

pub view TruckForm(original: Truck) {
  var entered = original

  // A new key starts the fields over, even those that were left blank.
  var presets_chosen = 0

  fn choose(preset: Truck) {
    @entered = preset
    @presets_chosen += 1
  }

  fn save() {
    chosen = @entered
    _ = editors.finish(draft => draft.truck = chosen)
  }

  <dialog.AlertDialog aria-label="The truck" on.close={editors.close()}>
    <form on.submit={save()}>
      <h2>"The truck"</h2>
      <div class="segmented" role="group" aria-label="Typical trucks">
        for preset in truck.presets key preset.name {
          <button type="button" aria-pressed={preset == @entered} on.click={choose(preset)}>
            {preset.name}
          </button>
        }
      </div>
      <small class="muted">
        "These are typical figures. Take yours from the truck's plate and a weighbridge ticket."
      </small>
      <Figures key={@presets_chosen} entered={edit @entered}/>
      <footer>
        <button type="button" on.click={editors.close()}>"Cancel"</button>
        <button class="primary">"Save"</button>
      </footer>
    </form>
  </dialog.AlertDialog>
}

view Figures(edit entered: Truck) {
  <div class="fields thirds">
    <label class="double">
      "Truck's name" <input required pattern=".*\\S.*" maxlength="40" value={edit @entered.name}/>
    </label>
    <label>
      "Gross limit, kg" <input required inputmode="numeric" value={edit @entered.gross_limit}/>
    </label>
    <label>
      "Inside length, cm" <input required inputmode="numeric" value={edit @entered.length}/>
    </label>
    <label>
      "Inside width, cm" <input required inputmode="numeric" value={edit @entered.width}/>
    </label>
    <label>
      "Inside height, cm" <input required inputmode="numeric" value={edit @entered.height}/>
    </label>
    <label>
      "Front axle to box, cm" <input required inputmode="numeric" value={edit @entered.cab_reach}/>
    </label>
    <label>
      "Front axle empty, kg" <input required inputmode="numeric" value={edit @entered.front.empty}/>
    </label>
    <label>
      "Front axle limit, kg" <input required inputmode="numeric" value={edit @entered.front.limit}/>
    </label>
    <label>
      "Wheelbase, cm" <input required inputmode="numeric" value={edit @entered.wheelbase}/>
    </label>
    <label>
      "Rear axle empty, kg" <input required inputmode="numeric" value={edit @entered.rear.empty}/>
    </label>
    <label>
      "Rear axle limit, kg" <input required inputmode="numeric" value={edit @entered.rear.limit}/>
    </label>
    <label>
      "Slot spacing, cm" <input required inputmode="numeric" value={edit @entered.slot_spacing}/>
    </label>
  </div>
}
