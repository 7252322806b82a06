// The dialogs that add and edit a zone.
import editing { Draft }
import ../../src/zones { ZoneDetails }
import ./layout { Field }
import ./parts { FormButtons, FormDialog }

pub view NewZoneDialog(on.close) {
  var draft = Draft<ZoneDetails>.blank()

  <FormDialog title="New zone" on.close={on.close()}>
    <form
      edits={edit @draft}
      key="new zone"
      on.submit={
        _ = await Server.zones.add(form)
        on.close()
      }
    >
      <ZoneFields draft={edit @draft}/>
      <FormButtons verb="Add" on.cancel={on.close()}/>
    </form>
  </FormDialog>
}

pub view EditZoneDialog(id: Int, details: ZoneDetails, on.close) {
  var draft = Draft.of(details)
  live new_name = if @draft.name.value() == details.name { none } else { @draft.name.value() }
  live swaps = Server.zones.swaps_if_renamed(id, @new_name)

  <FormDialog title="Edit zone" on.close={on.close()}>
    <form
      edits={edit @draft}
      key={id}
      on.submit={
        await Server.zones.update(id, form)
        on.close()
      }
    >
      <ZoneFields draft={edit @draft}/>
      if @new_name is not none { <SwapForecast swaps={@swaps}/> }
      <FormButtons
        verb="Save"
        is_waiting={@new_name is not none and @swaps is none}
        on.cancel={on.close()}
      />
    </form>
  </FormDialog>
}

view SwapForecast(swaps: Int?) {
  <p class="alert" class.warning={(swaps else 0) > 0} role="status" aria-busy={swaps is none}>
    match swaps {
      none => "Working out who this affects…"
      some(0) => "This name makes no crew swap its wristband."
      some(count) => "With this name, {count.with_noun("crew", "crews")} would have to swap."
    }
  </p>
}

view ZoneFields(edit draft: Draft<ZoneDetails>) {
  <Field label="Name" value={edit @draft.name} required autofocus/>
  <Field
    label="Sensitivity score"
    type="number"
    min="0"
    max="10"
    value={edit @draft.score}
    required
  />
  <small class="muted">
    "From 0 for a public field to 10 for the cash office. Routes keep their total as low as they can."
  </small>
}
