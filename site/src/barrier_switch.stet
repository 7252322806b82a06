// The button that shuts or opens a gate or a zone, with a forecast of what that would do.
import calls
import ../../src/closures { Barrier, Forecast }
import ./effects { announce, EffectList, Outlook }

table Move   | button: Str       | question: Str               | outcome: Str {
  close_gate | "Close gate"      | "If you close it"           | "is closed"
  open_gate  | "Open gate"       | "If you open it"            | "is open"
  shut_zone  | "Make off limits" | "If you make it off limits" | "is off limits"
  open_zone  | "Allow crews in"  | "If you allow crews in"     | "is open to crews"
}

table move_for(barrier: Barrier, is_shut: Bool) -> Move {
  :gate(_) | false => :close_gate
  :gate(_) | true  => :open_gate
  :zone(_) | false => :shut_zone
  :zone(_) | true  => :open_zone
}

pub view BarrierSwitch(barrier: Barrier, name: Str) {
  live answer = Server.closures.forecast(barrier)

  if @answer is some(some(forecast)) {
    <Offer forecast={forecast} name={name}/>
  } else {
    <p class="muted" aria-busy="true">"Working out who this affects…"</p>
  }
}

view Offer(forecast: Forecast, name: Str) {
  live decision = calls.deciding_on(forecast.decision)
  live move = move_for(forecast.decision.barrier, forecast.decision.is_shut)
  live loses_jobs = not forecast.decision.losses.is_empty()

  <h3>{@move.question}</h3>
  <Outlook effects={forecast.effects}/>
  <button
    class={if @loses_jobs { "danger" } else { "primary" }}
    style.width="100%"
    on.click={
      news = "{name} {@move.outcome}."
      announce(news, await Server.closures.switch(@decision.seen))
    }
  >
    {@move.button}
  </button>
  <EffectList effects={forecast.effects}/>
}
