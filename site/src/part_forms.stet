// The foreman's buttons and forms for a cabinet's parts.
import widgets/dialog
import widgets/toasts
import ../../share/materials { Finish, Material, Stock }
import ../../share/parts { CutSize }
import ../../src/corrections
import ../../src/extras
import ../../src/fronts
import ../../src/kitchens { CabinetPlate, CabinetView, PartView }
import ./kitchen_forms { Buttons, MaterialField }
import ./layout { Field }

pub view PartTools(shown: PartView, on.correct) {
  fn remove() {
    id = shown.id
    if await dialog.confirm(
      "Remove part {id.number}, {shown.part.name}?",
      "Its number won't be used again.",
      accept: "Remove it",
      is_destructive: true,
    ) {
      await Server.extras.remove(id)
    }
  }

  <div class="row">
    <button class="small" on.click={on.correct()}>"Correct size or sheet"</button>
    if shown.part.is_extra() {
      <button class="ghost small" on.click={await remove()}>"Remove this part"</button>
    }
  </div>
}

pub view CorrectionDialog(shown: PartView, times_corrected: Int, on.close) {
  // Copies, so that the server can refuse a form that another correction has overtaken. The form's
  // key keeps what was typed in that one from going back into the next.
  var begun_on = shown.part.cut()
  var begun_after = times_corrected

  <dialog.Dialog aria-label="Correct this part" on.close={on.close()}>
    <h2>"Correct part {shown.id.number}: {shown.part.name}"</h2>
    // allow(unchecked-edit): A draft would merge in another's correction, and this is refused instead.
    <form
      key={(shown.id, @begun_after)}
      on.submit={
        is_changed = await Server.corrections.add(shown.id, @begun_after, form)
        form.reset()
        toasts.show(if is_changed { "Corrected." } else { "Nothing was changed." })
        on.close()
      }
    >
      <CutFields size={@begun_on.size} stock={@begun_on.stock}/>
      <Buttons verb="Save" on.cancel={on.close()}/>
    </form>
  </dialog.Dialog>
}

pub view FrontsDialog(plate: CabinetPlate, on.close) {
  // Copies, as in a correction's form.
  var begun_on = plate.cabinet.fronts.first()?.part.stock.material else plate.kitchen.finish.fronts
  var begun_after = plate.corrections.size

  <dialog.Dialog aria-label="New sheet for the fronts" on.close={on.close()}>
    <h2>"Change the fronts of {plate.cabinet.code}"</h2>
    // allow(unchecked-edit): The server refuses a form that a front's correction has overtaken.
    <form
      key={(plate.cabinet.id, @begun_after)}
      on.submit={
        is_changed = await Server.fronts.change(plate.cabinet.id, @begun_after, form)
        form.reset()
        toasts.show(if is_changed { "The fronts were changed." } else { "Nothing was changed." })
        on.close()
      }
    >
      <MaterialField
        label="Material"
        name="material"
        choices={Material.all}
        value={@begun_on.name}
      />
      <Field label="Thickness" name="thickness" inputmode="numeric"/>
      <small class="muted">
        "Every door, drawer front and sprayed extra takes this sheet. The thickness is in mm. Leave it blank, and each keeps its own."
      </small>
      <Buttons verb="Save" on.cancel={on.close()}/>
    </form>
  </dialog.Dialog>
}

pub view NewExtraDialog(cabinet: CabinetView, finish: Finish, on.close) {
  <dialog.Dialog aria-label="New extra part" on.close={on.close()}>
    <h2>"New extra part for {cabinet.code}"</h2>
    // allow(unchecked-edit): This only adds, and its defaults are suggestions.
    <form
      on.submit={
        number = await Server.extras.add(cabinet.id, form)
        form.reset()
        toasts.show("Added as part {number}.", kind: :success)
        on.close()
      }
    >
      <Field
        label="Name"
        name="name"
        placeholder="End panel, filler or toe kick"
        required
        autofocus
      />
      <CutFields size={none} stock={Stock { material: finish.fronts, thickness: 19 }}/>
      <label><input type="checkbox" name="is_sprayed"/>"It's sprayed, like a front"</label>
      <Buttons verb="Add part" on.cancel={on.close()}/>
    </form>
  </dialog.Dialog>
}

view CutFields(size: CutSize?, stock: Stock) {
  live length = size.map(it => "{it.length}") else ""
  live width = size.map(it => "{it.width}") else ""

  <div class="measures">
    <Field label="Length" name="length" inputmode="numeric" value={@length} required/>
    <Field label="Width" name="width" inputmode="numeric" value={@width} required/>
    <MaterialField
      label="Material"
      name="material"
      choices={Material.all}
      value={stock.material.name}
    />
    <Field
      label="Thickness"
      name="thickness"
      inputmode="numeric"
      value="{stock.thickness}"
      required
    />
  </div>
  <small class="muted">"Sizes are in mm, and the length runs along the grain."</small>
}
