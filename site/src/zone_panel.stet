// The map's panel about one zone.
import ../../src/festival { Overview, ShownZone }
import ./barrier_switch { BarrierSwitch }
import ./parts { heat_of, HeatBadge, PanelHeader }

pub view ZonePanel(zone: ShownZone, overview: Overview, on.close) {
  live holders = overview.crews.count(crew => crew.wristband.has(zone.id))

  <PanelHeader title={zone.name} on.close={on.close()}>
    "On {@holders.with_noun("wristband", "wristbands")}"
  </PanelHeader>
  <div class="row">
    if zone.is_off_limits { <span class="badge danger">"Off limits"</span> }
    <HeatBadge score={zone.score}>"{heat_of(zone.score).label} · {zone.score}"</HeatBadge>
  </div>
  <BarrierSwitch barrier={:zone(zone.id)} name={zone.name}/>
}
