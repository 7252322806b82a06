// What a change does to the crews, before it's made and after.
import widgets/toasts
import ../../share/crew_effects { BandChange, Effect, EffectKind, NamedJob }

// In the order that they're listed, so crews that lose or regain a job come first.
table Wording    | label: Str        | tone: HtmlName {
  cut_off        | "Cut off"         | "danger"
  partly_cut_off | "Partly cut off"  | "danger"
  reconnected    | "Back on a route" | "success"
  rerouted       | "Rerouted"        | "warning"
}

table wording(kind: EffectKind) -> Wording {
  :cut_off        => :cut_off
  :partly_cut_off => :partly_cut_off
  :rerouted       => :rerouted
  :reconnected    => :reconnected
}

// What a forecast comes to, in a line.
pub view Outlook(effects: [Effect]) {
  live stranded = effects.count(effect => effect.kind is :cut_off)
  live hindered = effects.count(effect => effect.kind is :partly_cut_off)
  live rescued = effects.count(effect => effect.kind is :reconnected)

  if effects.any(is_a_loss) {
    <p class="alert danger">{warning(@stranded, @hindered)}</p>
  } else if @rescued > 0 {
    <p class="alert success">"{@rescued.with_noun("crew", "crews")} will be back on a route."</p>
  } else if effects.is_empty() {
    <p class="alert success">"No route will change."</p>
  } else {
    <p class="alert success">"Nobody will be cut off."</p>
  }
}

fn warning(stranded: Int, hindered: Int) -> Text {
  var parts = List<Text>()
  if stranded > 0 {
    parts.push("{stranded.with_noun("crew", "crews")} will be cut off.")
  }

  if hindered > 0 {
    parts.push(
      "{hindered.with_noun("crew will lose some of its", "crews will lose some of their")} jobs."
    )
  }

  parts.join(" ")
}

pub view EffectList(effects: [Effect]) {
  <ul class="effects">
    for effect in effects.sorted_by(it => (Int(wording(it.kind)), it.crew.lower_ascii())) {
      <li>
        <b>{effect.crew}</b>
        <span class="badge {wording(effect.kind).tone}">{wording(effect.kind).label}</span>
        <JobLine what="lost" jobs={effect.lost}/>
        if effect.job_count > 1 {
          <JobLine what="regained" jobs={effect.regained}/>
          <JobLine what="rerouted" jobs={effect.rerouted}/>
        }
        if effect.kind is :rerouted or effect.change != (BandChange {}) {
          <small>{wristband_change(effect.change)}</small>
        }
      </li>
    }
  </ul>
}

view JobLine(what: Str, jobs: [NamedJob]) {
  if jobs.is_empty() { return }

  <span class="jobs">
    if jobs.size == 1 { "Job" } else { "Jobs" }
    " {what}: {names_of(jobs)}"
  </span>
}

fn names_of(jobs: [NamedJob]) -> Text { jobs.map(job => job.name).join(", ") }

pub fn is_a_loss(effect: Effect) -> Bool { effect.kind is :cut_off | :partly_cut_off }

pub fn wristband_change(change: BandChange) -> Text {
  BandChange { gains, loses } = change
  var parts = List<Text>()
  if not gains.is_empty() { parts.push("Gains {gains.join(", ")}.") }
  if not loses.is_empty() { parts.push("Loses {loses.join(", ")}.") }
  if parts.is_empty() { "The same zones, by other gates." } else { parts.join(" ") }
}

// Names whoever is cut off or loses a job, and counts the rest.
pub fn summary(effects: [Effect]) -> Text {
  cut_off = effects.filter(it => it.kind is :cut_off).map(it => it.crew)
  partly =
    effects.filter(it => it.kind is :partly_cut_off).map(it => "{it.crew} ({names_of(it.lost)})")
  rerouted = effects.count(it => it.kind is :rerouted)
  reconnected = effects.count(it => it.kind is :reconnected)

  var parts = List<Text>()
  if not cut_off.is_empty() { parts.push("Cut off: {cut_off.join(", ")}.") }
  if not partly.is_empty() { parts.push("Partly cut off: {partly.join(", ")}.") }
  if rerouted > 0 {
    parts.push("{rerouted.with_noun("crew", "crews")} rerouted.")
  }

  if reconnected > 0 {
    parts.push("{reconnected.with_noun("crew", "crews")} back on a route.")
  }

  if parts.is_empty() { "No route changed." } else { parts.join(" ") }
}

pub fn announce(what: Str, effects: [Effect]) {
  is_bad = effects.any(is_a_loss)
  toasts.show(
    "{what} {summary(effects)}",
    kind: if is_bad { :warning } else { :success },
    duration: 8s,
  )
}
