// The foreman's forms for a cabinet's parts.
import widgets/dialog
import widgets/toasts
import ../../share/materials { Finish, Material, Stock }
import ../../share/parts { CutSize }
import ../../src/corrections
import ../../src/extras
import ../../src/kitchens { CabinetView, PartView }
import ./kitchen_forms { Buttons, MaterialField }
import ./layout { Field }

pub view CorrectionDialog(shown: PartView, times_corrected: Int, on.close) {
  // Copies, so that the server can refuse a form that another correction has overtaken. The form's
  // key keeps what was typed in that one from going back into the next.
  var begun_on = shown.part.cut()
  var begun_after = times_corrected

  <dialog.Dialog aria-label="Correct this part" on.close={on.close()}>
    <h2>"Correct part {shown.id.number}: {shown.part.name}"</h2>
    // allow(unchecked-edit): A draft would merge in another's correction, and this is refused instead.
    <form
      key={(shown.id, @begun_after)}
      on.submit={
        is_changed = await Server.corrections.add(shown.id, @begun_after, form)
        form.reset()
        toasts.show(if is_changed { "Corrected." } else { "Nothing was changed." })
        on.close()
      }
    >
      <CutFields size={@begun_on.size} stock={@begun_on.stock}/>
      <Buttons verb="Save" on.cancel={on.close()}/>
    </form>
  </dialog.Dialog>
}

pub view NewExtraDialog(cabinet: CabinetView, finish: Finish, on.close) {
  <dialog.Dialog aria-label="New extra part" on.close={on.close()}>
    <h2>"New extra part for {cabinet.code}"</h2>
    // allow(unchecked-edit): This only adds, and its defaults are suggestions.
    <form
      on.submit={
        number = await Server.extras.add(cabinet.id, form)
        form.reset()
        toasts.show("Added as part {number}.", kind: :success)
        on.close()
      }
    >
      <Field
        label="Name"
        name="name"
        placeholder="End panel, filler or toe kick"
        required
        autofocus
      />
      <CutFields size={none} stock={Stock { material: finish.fronts, thickness: 19 }}/>
      <label><input type="checkbox" name="is_sprayed"/>"It's sprayed, like a front"</label>
      <Buttons verb="Add part" on.cancel={on.close()}/>
    </form>
  </dialog.Dialog>
}

view CutFields(size: CutSize?, stock: Stock) {
  live length = size.map(it => "{it.length}") else ""
  live width = size.map(it => "{it.width}") else ""

  <div class="measures">
    <Field label="Length" name="length" inputmode="numeric" value={@length} required/>
    <Field label="Width" name="width" inputmode="numeric" value={@width} required/>
    <MaterialField
      label="Material"
      name="material"
      choices={Material.all}
      value={stock.material.name}
    />
    <Field
      label="Thickness"
      name="thickness"
      inputmode="numeric"
      value="{stock.thickness}"
      required
    />
  </div>
  <small class="muted">"Sizes are in mm, and the length runs along the grain."</small>
}
