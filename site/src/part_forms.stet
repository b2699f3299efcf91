// The foreman's forms for a cabinet's parts.
import widgets/dialog
import widgets/toasts
import ../../share/materials { Material }
import ../../share/parts { Cut }
import ../../src/corrections
import ../../src/kitchens { PartView }
import ./kitchen_forms { Buttons, MaterialField }
import ./layout { Field }

pub view CorrectionDialog(shown: PartView, times_corrected: Int, on.close) {
  // Copies, so that the server can refuse a form that another correction has overtaken. The form's
  // key keeps what was typed in that one from going back into the next.
  var begun_on = shown.part.cut()
  var begun_after = times_corrected

  <dialog.Dialog aria-label="Correct this part" on.close={on.close()}>
    <h2>"Correct part {shown.id.number}: {shown.part.name}"</h2>
    // allow(unchecked-edit): A draft would merge in another's correction, and this is refused instead.
    <form
      key={(shown.id, @begun_after)}
      on.submit={
        is_changed = await Server.corrections.add(shown.id, @begun_after, form)
        form.reset()
        toasts.show(if is_changed { "Corrected." } else { "Nothing was changed." })
        on.close()
      }
    >
      <CutFields cut={@begun_on}/>
      <Buttons verb="Save" on.cancel={on.close()}/>
    </form>
  </dialog.Dialog>
}

view CutFields(cut: Cut) {
  <div class="measures">
    <Field label="Length" name="length" inputmode="numeric" value="{cut.size.length}" required/>
    <Field label="Width" name="width" inputmode="numeric" value="{cut.size.width}" required/>
    <MaterialField
      label="Material"
      name="material"
      choices={Material.all}
      value={cut.stock.material.name}
    />
    <Field
      label="Thickness"
      name="thickness"
      inputmode="numeric"
      value="{cut.stock.thickness}"
      required
    />
  </div>
  <small class="muted">"Sizes are in mm, and the length runs along the grain."</small>
}
