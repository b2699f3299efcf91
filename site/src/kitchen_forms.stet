// The foreman's forms for a kitchen.
import widgets/dialog
import ../../share/materials { Grain, Material }
import ../../src/setup
import ./layout { Field }

pub view NewKitchenDialog(on.close) {
  <dialog.Dialog aria-label="New kitchen" on.close={on.close()}>
    <h2>"New kitchen"</h2>
    <form
      on.submit={
        _ = await Server.setup.add_kitchen(form)
        on.close()
      }
    >
      <Field label="Name" name="name" placeholder="The client or the street" required autofocus/>
      <MaterialField label="Fronts" name="fronts" choices={materials.for_fronts}/>
      <label>
        "Grain"
        <select name="grain">
          for grain in Grain.all { <option value={grain.name}>{grain.label}</option> }
        </select>
      </label>
      <MaterialField label="Carcasses" name="carcass" choices={materials.for_carcasses}/>
      <footer>
        <button type="button" on.click={on.close()}>"Cancel"</button>
        <button class="primary">"Add kitchen"</button>
      </footer>
    </form>
  </dialog.Dialog>
}

view MaterialField(label: Str, choices: [Material], ...select) {
  <label>
    {label}
    <select ...>
      for material in choices { <option value={material.name}>{material.label}</option> }
    </select>
  </label>
}
