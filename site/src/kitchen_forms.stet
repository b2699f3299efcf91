// The foreman's forms for a kitchen.
import editing { Draft }
import router
import widgets/dialog
import ../../share/designs { Design, Row }
import ../../share/materials { Grain, Material }
import ../../src/kitchens { KitchenView }
import ../../src/setup { Naming }
import ./layout { Field }

pub view NewKitchenDialog(on.close) {
  <dialog.Dialog aria-label="New kitchen" on.close={on.close()}>
    <h2>"New kitchen"</h2>
    <form
      on.submit={
        id = await Server.setup.add_kitchen(form)
        form.reset()
        router.push("/kitchens/{id}")
      }
    >
      <Field label="Name" name="name" placeholder="The client or the street" required autofocus/>
      <MaterialField label="Fronts" name="fronts" choices={materials.for_fronts}/>
      <label>
        "Grain"
        <select name="grain">
          for grain in Grain.all { <option value={grain.name}>{grain.label}</option> }
        </select>
      </label>
      <MaterialField label="Carcasses" name="carcass" choices={materials.for_carcasses}/>
      <Buttons verb="Add kitchen" on.cancel={on.close()}/>
    </form>
  </dialog.Dialog>
}

pub view MaterialField(label: Str, choices: [Material], ...select) {
  <label>
    {label}
    <select ...>
      for material in choices { <option value={material.name}>{material.label}</option> }
    </select>
  </label>
}

pub view RenameDialog(kitchen: KitchenView, on.close) {
  var draft = Draft.of(Naming { name: kitchen.name })

  <dialog.Dialog aria-label="Rename this kitchen" on.close={on.close()}>
    <h2>"Rename this kitchen"</h2>
    <form
      edits={edit @draft}
      key={kitchen.id}
      on.submit={
        await Server.setup.rename_kitchen(kitchen.id, form)
        on.close()
      }
    >
      <Field label="Name" value={edit @draft.name} required autofocus/>
      <Buttons verb="Save" on.cancel={on.close()}/>
    </form>
  </dialog.Dialog>
}

pub view NewCabinetDialog(kitchen: KitchenView, on.close) {
  var design = Design.three_drawers
  live row = @design.row

  <dialog.Dialog aria-label="New cabinet" on.close={on.close()}>
    <h2>"New cabinet"</h2>
    // allow(unchecked-edit): This only adds, and its defaults are suggestions.
    <form
      on.submit={
        _ = await Server.setup.add_cabinet(kitchen.id, form)
        form.reset()
        on.close()
      }
    >
      <label>
        "Design"
        <select name="design" value={edit @design}>
          for choice in Design.all { <option value={choice.name}>{choice.label}</option> }
        </select>
      </label>

      // The defaults start over when the cabinet moves to another row.
      <div class="measures" key={@row}>
        <Field label="Code" name="code" value={free_code(kitchen, @row)} required/>
        <Field label="Width" name="width" inputmode="numeric" value="600" required/>
        <Field
          label="Height"
          name="height"
          inputmode="numeric"
          value="{@row.usual_height}"
          required
        />
        <Field label="Depth" name="depth" inputmode="numeric" value="{@row.usual_depth}" required/>
      </div>
      <small class="muted">
        "Sizes are the carcass's, in mm. It goes at the right end of its row."
      </small>
      <Buttons verb="Add cabinet" on.cancel={on.close()}/>
    </form>
  </dialog.Dialog>
}

// The first of B1, B2 and so on that isn't taken. A wall cabinet's start with W, and a tall one's
// T.
fn free_code(kitchen: KitchenView, row: Row) -> Text {
  var number = 1
  loop {
    code = "{row.name[..1].upper_ascii()}{number}"
    if kitchen.cabinets.all(cabinet => not cabinet.code.equals_no_case_ascii(code)) { return code }
    number += 1
  }
}

pub view Buttons(verb: Str, on.cancel) {
  <footer>
    <button type="button" on.click={on.cancel()}>"Cancel"</button>
    <button class="primary">{verb}</button>
  </footer>
}
