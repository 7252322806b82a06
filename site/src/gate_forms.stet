// The dialogs that add and edit a gate.
import calls
import editing { Draft }
import ../../share/crew_effects { Effect, losses_in }
import ../../src/festival { ShownZone }
import ../../src/gates { GateDetails }
import ./effects { EffectList, is_a_loss, summary }
import ./layout { Field }
import ./parts { FormButtons, FormDialog, ZoneSelect }

pub view NewGateDialog(zones: [ShownZone], on.close) {
  var draft = Draft<GateDetails>.blank()

  <FormDialog title="New gate" on.close={on.close()}>
    <form
      edits={edit @draft}
      key="new gate"
      on.submit={
        _ = await Server.gates.add(form)
        on.close()
      }
    >
      <GateFields draft={edit @draft} zones={zones}/>
      <FormButtons verb="Add" on.cancel={on.close()}/>
    </form>
  </FormDialog>
}

pub view EditGateDialog(id: Int, details: GateDetails, zones: [ShownZone], on.close) {
  var draft = Draft.of(details)

  // The saved name stands in for the typed one, so that typing doesn't ask for a forecast.
  live rejoined = @draft.value().map(typed => GateDetails { ..typed, name: details.name })
  live forecast = Server.gates.forecast(id, @rejoined)
  live effects: List<Effect> = if @forecast is some(some(found)) { found } else { [] }
  live losses = losses_in(@effects)
  live decision = calls.deciding_on(@losses)

  <FormDialog title="Edit gate" on.close={on.close()}>
    <form
      edits={edit @draft}
      key={id}
      on.submit={
        await Server.gates.update(id, @decision.seen, form)
        on.close()
      }
    >
      <GateFields draft={edit @draft} zones={zones}/>
      if not @effects.is_empty() {
        <p class="alert warning" role="status">"If you save this: {summary(@effects)}"</p>
        <EffectList effects={@effects.filter(is_a_loss)}/>
      }
      <FormButtons verb="Save" on.cancel={on.close()}/>
    </form>
  </FormDialog>
}

view GateFields(edit draft: Draft<GateDetails>, zones: [ShownZone]) {
  <Field label="Name" value={edit @draft.name} required autofocus/>
  <ZoneSelect label="From" zones={zones} value={edit @draft.from}/>
  <ZoneSelect label="To" zones={zones} value={edit @draft.to}/>
  <label>
    <input type="checkbox" role="switch" checked={edit @draft.is_one_way}/>
    "One-way"
  </label>
}
