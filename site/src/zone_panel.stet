// The map's panel about one zone.
import calls
import ../../src/festival { Overview, ShownZone }
import ../../src/take_backs
import ../../src/zones { ZoneDetails }
import ./barrier_switch { BarrierSwitch }
import ./take_back_parts { StrayList }
import ./zone_forms { EditZoneDialog }
import ./parts { EditButtons, heat_of, HeatBadge, PanelHeader }

pub view ZonePanel(zone: ShownZone, overview: Overview, on.close) {
  live details = ZoneDetails { name: zone.name, score: zone.score }
  live decision = calls.deciding_on(@details)
  var is_editing = false
  live holders = overview.crews.count(crew => crew.wristband.has(zone.id))
  live strays = Server.take_backs.strays(zone.id)

  <PanelHeader title={zone.name} on.close={on.close()}>
    if @strays is some(strays) {
      "On {(@holders + strays.size).with_noun("wristband", "wristbands")}"
    } else {
      "Counting its wristbands…"
    }
  </PanelHeader>
  <div class="row">
    if zone.is_off_limits { <span class="badge danger">"Off limits"</span> }
    <HeatBadge score={zone.score}>"{heat_of(zone.score).label} · {zone.score}"</HeatBadge>
  </div>
  <StrayList strays={@strays else []}/>
  <BarrierSwitch barrier={:zone(zone.id)} name={zone.name}/>
  <EditButtons
    kind="zone"
    name={zone.name}
    on.edit={@is_editing = true}
    on.delete={await Server.zones.delete(zone.id, @decision.seen)}
  />
  if @is_editing {
    <EditZoneDialog id={zone.id} details={@details} on.close={@is_editing = false}/>
  }
}
