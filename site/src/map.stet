// The drawing of the grounds. These views go inside an <svg>.
import ../../share/map_size { zone_height, zone_width }
import ../../share/route { Route, Step }
import ../../src/festival { ShownGate, ShownZone }
import ./gate_markers { label_place, Marker, marker_radius }
import ./map_geometry { curve_of, name_lines }
import ./parts { heat_of }

// The lines between the zones, and over them a route, if there's one to show.
pub view Paths(zones: [ShownZone], gates: [ShownGate], route: Route?) {
  for gate in gates {
    curve = curve_of(gate, zones, gates) else continue
    <path class="path" class.closed={gate.is_closed} d={curve.path()}/>
  }
  if route is some(shown) {
    <Lane kind="way-in" shift={5.0} steps={shown.way_in} zones={zones} gates={gates}/>
    <Lane kind="way-out" shift={-5.0} steps={shown.way_out} zones={zones} gates={gates}/>
  }
}

// Each way keeps to its own side of a gate, so that both show where they share one.
view Lane(kind: HtmlName, shift: F64, steps: [Step], zones: [ShownZone], gates: [ShownGate]) {
  for step in steps key step.gate {
    gate = gates.first_where(it => it.id == step.gate) else continue
    curve = curve_of(gate, zones, gates)?.shifted(shift) else continue
    as_walked = if step.from == gate.from { curve } else { curve.reversed() }
    <path class="lane {kind}" d={as_walked.path()}/>
  }
}

// Draw these after the zones, so that none is hidden.
pub view GateMark(marker: Marker, ...g) {
  gate = marker.gate

  <g
    class="gate"
    class.closed={gate.is_closed}
    class.crowded={not marker.has_room_for_name}
    transform="translate({marker.at.pair()})"
    ...
  >
    <circle class="disc" r={marker_radius}/>
    <circle class="touch-area" r={marker.reach.to_fixed(0)}/>
    if gate.is_closed {
      <path d="M -5 -5 L 5 5 M 5 -5 L -5 5"/>
    } else if gate.is_one_way {
      <path
        class="one-way"
        d="M -7 0 H 7 M 1 -6 L 7 0 L 1 6"
        transform="rotate({marker.degrees.to_fixed(0)})"
      />
    } else {
      <path
        d="M -9 0 H 9 M 5 -4 L 9 0 L 5 4 M -5 -4 L -9 0 L -5 4"
        transform="rotate({marker.degrees.to_fixed(0)})"
      />
    }
    <text y="33">{gate.name}</text>
  </g>
}

// The name of the gate that's chosen, which is drawn over everything else.
pub view GateLabel(marker: Marker) {
  width = 24.0 + 10.0 * F64(marker.gate.name.char_count())

  <g
    class="gate-label"
    transform="translate({label_place(marker, width).pair()})"
    aria-hidden="true"
  >
    <rect x={-width / 2.0} y="-14" width={width} height="28" rx="14"/>
    <text y="6">{marker.gate.name}</text>
  </g>
}

// `tag` is a word or two that hangs under the zone, such as "Start".
pub view ZoneBox(zone: ShownZone, tag: Str = "", is_alarm: Bool = false, ...g) {
  live lines = name_lines(zone.name)
  live shown_tag = if tag.is_empty() and zone.is_off_limits { "Off limits" } else { Text(tag) }

  <g
    class="zone heat-{heat_of(zone.score).name}"
    class.off-limits={zone.is_off_limits}
    transform="translate({zone.spot.x} {zone.spot.y})"
    ...
  >
    <rect x={-zone_width / 2} y={-zone_height / 2} width={zone_width} height={zone_height} rx="14"/>
    for i, line in @lines key i {
      <text class="name" y={6 + 19 * i - 9 * (@lines.size - 1)}>{line}</text>
    }
    <g class="score" transform="translate({zone_width / 2 - 6} {4 - zone_height / 2})">
      <circle r="14"/>
      <text y="5">"{zone.score}"</text>
    </g>
    if not @shown_tag.is_empty() {
      width = 20 + 8 * @shown_tag.char_count()
      <g
        class="tag"
        class.alarm={is_alarm or zone.is_off_limits}
        transform="translate(0 {zone_height / 2 + 2})"
      >
        <rect x={-width / 2} y="-11" width={width} height="22" rx="11"/>
        <text y="5">{@shown_tag}</text>
      </g>
    }
  </g>
}

pub table end_tag(is_start: Bool, is_work: Bool) -> Str {
  true  | true  => "Start and job"
  true  | false => "Start"
  false | true  => "Job"
  false | false => ""
}
