// Small pieces that several screens use.
import icons { Icon }
import widgets/dialog
import ../../src/festival { ShownGate, ShownZone }

pub table Heat | label: Str | scores: Str {
  public       | "Public"   | "0"
  low          | "Low"      | "1–3"
  medium       | "Medium"   | "4–6"
  high         | "High"     | "7–10"
}

pub table heat_of(score: Int) -> Heat {
  0     => :public
  1..=3 => :low
  4..=6 => :medium
  else  => :high
}

pub fn zone_name(zones: [ShownZone], id: Int) -> Text {
  zones.first_where(zone => zone.id == id)?.name else "a deleted zone"
}

pub fn zone_names(zones: [ShownZone], ids: [Int]) -> Text {
  ids.map(id => zone_name(zones, id)).join(", ")
}

pub view HeatBadge(score: Int, children: view()) {
  <span class="badge heat heat-{heat_of(score).name}">children()</span>
}

pub view ZoneBadges(ids: [Int], zones: [ShownZone]) {
  <ul class="zone-badges">
    for zone in ids.filter_map(id => zones.first_where(it => it.id == id)) {
      <li><HeatBadge score={zone.score}>{zone.name}</HeatBadge></li>
    }
  </ul>
}

pub view PanelHeader(title: Str, children: view(), on.close) {
  <header class="panel-header">
    <hgroup><h2>{title}</h2><p>children()</p></hgroup>
    <button class="ghost icon" aria-label="Back to all crews" on.click={on.close()}>
      <Icon name={icons.x}/>
    </button>
  </header>
}

// `kind` is a word such as "gate". `on.delete` is called once the organizer has said that they're
// sure.
pub view EditButtons(kind: Str, name: Str, on.edit, on.delete) {
  <div class="row edit-buttons">
    <button class="ghost" on.click={on.edit()}><Icon name={icons.pencil}/>"Edit {kind}"</button>
    <button
      class="ghost"
      on.click={
        if await dialog.confirm("Delete {name}?", accept: "Delete", is_destructive: true) {
          await on.delete()
        }
      }
    >
      <Icon name={icons.trash}/>"Delete {kind}"
    </button>
  </div>
}

pub view FormDialog(title: Str, on.close, children: view()) {
  <dialog.Dialog class="form-dialog" aria-label={title} on.close={on.close()}>
    <h2>{title}</h2>
    children()
  </dialog.Dialog>
}

pub view FormButtons(verb: Str, is_waiting: Bool = false, on.cancel) {
  <footer>
    <button type="button" on.click={on.cancel()}>"Cancel"</button>
    <button class="primary" disabled={is_waiting}>{verb}</button>
  </footer>
}

pub view ZoneSelect(label: Str, zones: [ShownZone], ...select) {
  <div>
    <label>
      {label}
      <select required ...>
        <option value="">"Choose a zone"</option>
        for zone in zones.sorted_by(it => it.name.lower_ascii()) {
          <option value={zone.id}>{zone.name}</option>
        }
      </select>
    </label>
  </div>
}
