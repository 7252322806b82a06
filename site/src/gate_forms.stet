// The dialogs that add and edit a gate.
import editing { Draft }
import ../../src/festival { ShownZone }
import ../../src/gates { GateDetails }
import ./layout { Field }
import ./parts { FormButtons, FormDialog, ZoneSelect }

pub view NewGateDialog(zones: [ShownZone], on.close) {
  var draft = Draft<GateDetails>.blank()

  <FormDialog title="New gate" on.close={on.close()}>
    <form
      edits={edit @draft}
      key="new gate"
      on.submit={
        _ = await Server.gates.add(form)
        on.close()
      }
    >
      <GateFields draft={edit @draft} zones={zones}/>
      <FormButtons verb="Add" on.cancel={on.close()}/>
    </form>
  </FormDialog>
}

view GateFields(edit draft: Draft<GateDetails>, zones: [ShownZone]) {
  <Field label="Name" value={edit @draft.name} required autofocus/>
  <ZoneSelect label="From" zones={zones} value={edit @draft.from}/>
  <ZoneSelect label="To" zones={zones} value={edit @draft.to}/>
  <label>
    <input type="checkbox" role="switch" checked={edit @draft.is_one_way}/>
    "One-way"
  </label>
}
