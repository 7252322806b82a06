// The map while its zones are being moved about, by dragging or with the arrow keys.
import ../../share/grounds { Spot }
import ../../share/map_size { map_height, map_width, zone_height, zone_width }
import ../../src/festival { Overview, ShownZone }
import ../../src/zones
import ./gate_markers { markers_of }
import ./map { GateMark, Paths, ZoneBox }
import ./map_geometry { Point }

data Drag { id: Int, at: Point }

const key_step = 20

pub view ArrangeMap(overview: Overview) {
  var drag: Drag? = none

  // A zone stays where it was dropped while that's being saved.
  live placed = overview.zones.map(zone => ShownZone {
    ..zone,
    spot: if @drag is some(held) and held.id == zone.id {
      on_map(held.at)
    } else {
      Server.zones.move.pending_for(zone.id)?.spot else zone.spot
    },
  })

  fn follow(event: PointerEvent) {
    held = copy (@drag else return)
    scale = F64(map_width) / max(event.width, 1.0)
    @drag = Drag {
      ..held,
      at: Point { x: held.at.x + event.dx * scale, y: held.at.y + event.dy * scale },
    }
  }

  fn drop() {
    held = @drag.take() else return
    Server.zones.move(held.id, on_map(held.at))
  }

  fn nudge(zone: ShownZone, event: KeyEvent) {
    (dx, dy) = direction_of(event.key) else return
    event.prevent_default()
    Server.zones.move(
      zone.id,
      on_map(point(zone.spot.x + dx * key_step, zone.spot.y + dy * key_step)),
    )
  }

  <svg
    class="grounds arranging"
    viewBox="0 0 {map_width} {map_height}"
    on.pointermove={follow(event)}
    on.pointerup={drop()}
    on.pointercancel={@drag = none}
  >
    <Paths zones={@placed} gates={overview.gates} route={none}/>
    for zone in @placed {
      <ZoneBox
        zone={zone}
        role="button"
        tabindex="0"
        aria-label="Move {zone.name}"
        style.cursor="grab"
        on.pointerdown={@drag = Drag { id: zone.id, at: point(zone.spot.x, zone.spot.y) }}
        on.pointermove={}
        on.keydown={nudge(zone, event)}
      />
    }
    for marker in markers_of(overview.gates, @placed) {
      <GateMark marker={marker} style.pointer-events="none"/>
    }
  </svg>
  <p class="muted">
    "Drag the zones to match the site, or use the arrow keys. This changes no route."
  </p>
}

table direction_of(key: Str) -> (Int, Int)? {
  "ArrowLeft"  => (-1, 0)
  "ArrowRight" => (1, 0)
  "ArrowUp"    => (0, -1)
  "ArrowDown"  => (0, 1)
  else         => none
}

fn point(x: Int, y: Int) -> Point { Point { x: F64(x), y: F64(y) } }

// The nearest spot at which the whole of a zone shows, with its score and its tag.
fn on_map(at: Point) -> Spot {
  (side, top) = (zone_width / 2 + 10, zone_height / 2 + 14)
  Spot {
    x: at.x.to_int_clamped(side, map_width - side),
    y: at.y.to_int_clamped(top, map_height - top),
  }
}
