// The dialogs that add and edit a crew.
import editing { Draft }
import router
import text_search
import unicode
import widgets/combobox { MultiSelect, Option }
import ../../src/crews { CrewDetails }
import ../../src/festival { ShownCrew, ShownZone }
import ./job_fields { JobFields }
import ./layout { Field }
import ./parts { FormButtons, FormDialog, zone_name, ZoneSelect }

pub view NewCrewDialog(zones: [ShownZone], on.close) {
  var draft = Draft<CrewDetails>.blank().preset((edit new) => { _ = new.jobs.add() })

  <FormDialog title="New crew" on.close={on.close()}>
    <form
      edits={edit @draft}
      key="new crew"
      on.submit={
        id = await Server.crews.add(form)
        router.push("/crews/{id}")
      }
    >
      <CrewFields draft={edit @draft} zones={zones}/>
      <FormButtons verb="Add" on.cancel={on.close()}/>
    </form>
  </FormDialog>
}

pub view EditCrewDialog(crew: ShownCrew, zones: [ShownZone], on.close) {
  var draft = Draft.of(crew.details)

  <FormDialog title="Edit crew" on.close={on.close()}>
    <form
      edits={edit @draft}
      key={crew.id}
      on.submit={
        await Server.crews.update(crew.id, form)
        on.close()
      }
    >
      <CrewFields draft={edit @draft} zones={zones}/>
      <FormButtons verb="Save" on.cancel={on.close()}/>
    </form>
  </FormDialog>
}

view CrewFields(edit draft: Draft<CrewDetails>, zones: [ShownZone]) {
  var search = ""
  live matches = zones.filter(zone => text_search.contains(zone.name, @search))
  live barred = @draft.barred.value() else []

  // Only a zone that's picked goes in the draft, so saving would drop one that's just typed.
  live is_unpicked = not unicode.trim(@search).is_empty()

  <Field label="Name" value={edit @draft.name} required autofocus/>
  <ZoneSelect label="Starts from" zones={zones} value={edit @draft.start}/>
  <JobFields jobs={edit @draft.jobs} zones={zones}/>
  <div class="stack tight">
    <label for="barred">"Off limits to this crew"</label>
    <MultiSelect
      id="barred"
      placeholder="Add a zone"
      form-part={edit @draft.barred}
      form-problem={if @is_unpicked { "Pick a zone from the list, or clear this box." }}
      chosen={@barred.map(id => option_for(id, zones))}
      options={@matches.map(zone => option_for(zone.id, zones))}
      on.search={@search = value}
      on.change={@draft.barred.set(value.filter_map(option => option.value.to_int()))}
    />
  </div>
}

fn option_for(id: Int, zones: [ShownZone]) -> Option {
  Option { value: "{id}", label: zone_name(zones, id) }
}
