// What a change does to the crews, before it's made and after.
import widgets/toasts
import ../../src/crew { BandChange }
import ../../src/rerouting { Effect, EffectKind }

table Wording | label: Str        | tone: HtmlName {
  cut_off     | "Cut off"         | "danger"
  rerouted    | "Rerouted"        | "warning"
  reconnected | "Back on a route" | "success"
}

table wording(kind: EffectKind) -> Wording {
  :cut_off     => :cut_off
  :rerouted    => :rerouted
  :reconnected => :reconnected
}

// Crews that lose or regain their job come first.
pub view EffectList(effects: [Effect]) {
  <ul class="effects">
    for effect in effects.sorted_by(it => (Int(it.kind), it.crew.lower_ascii())) {
      <li>
        <b>{effect.crew}</b>
        <span class="badge {wording(effect.kind).tone}">{wording(effect.kind).label}</span>
        if effect.kind is :rerouted {
          <small>{wristband_change(effect.change)}</small>
        }
      </li>
    }
  </ul>
}

pub fn wristband_change(change: BandChange) -> Text {
  BandChange { gains, loses } = change
  var parts = List<Text>()
  if not gains.is_empty() { parts.push("Gains {gains.join(", ")}.") }
  if not loses.is_empty() { parts.push("Loses {loses.join(", ")}.") }
  if parts.is_empty() { "The same zones, by other gates." } else { parts.join(" ") }
}

// Names whoever is cut off, and counts the rest.
pub fn summary(effects: [Effect]) -> Text {
  cut_off = effects.filter(it => it.kind is :cut_off).map(it => it.crew)
  rerouted = effects.count(it => it.kind is :rerouted)
  reconnected = effects.count(it => it.kind is :reconnected)

  var parts = List<Text>()
  if not cut_off.is_empty() { parts.push("Cut off: {cut_off.join(", ")}.") }
  if rerouted > 0 {
    parts.push("{rerouted.with_noun("crew", "crews")} rerouted.")
  }

  if reconnected > 0 {
    parts.push("{reconnected.with_noun("crew", "crews")} back on a route.")
  }

  if parts.is_empty() { "No route changed." } else { parts.join(" ") }
}

pub fn announce(what: Str, effects: [Effect]) {
  is_bad = effects.any(it => it.kind is :cut_off)
  toasts.show(
    "{what} {summary(effects)}",
    kind: if is_bad { :warning } else { :success },
    duration: 8s,
  )
}
