// What several screens say of the wristbands that should no longer be worn.
import icons { Icon }
import ../../src/take_backs { Reason, Stray }

pub fn why_listed(reason: Reason, crew: Str) -> Text {
  match reason {
    :cut_off => "Cut off"
    :crew_deleted => "Crew deleted"
    :left_crew => "Left {crew}"
    :disabled => "Disabled while in {crew}"
  }
}

pub view TakeBackLink(count: Int) {
  <a class="button take-back" href="/take-back">
    <Icon name={icons.undo_2}/>"To take back "
    <span class="badge" class.danger={count > 0}>"{count.with_commas()}"</span>
  </a>
}

pub view StrayList(strays: [Stray]) {
  if strays.is_empty() { return }

  <h3>"Can still get in, and shouldn't"</h3>
  <ul class="list strays">
    for stray in strays.sorted_by(it => it.wearer.lower_ascii()) {
      <li>
        <div>
          <b>{stray.wearer}</b>
          if stray.reason is some(reason) { <small>{why_listed(reason, stray.crew)}</small> }
        </div>
        if stray.reason is none {
          <span class="badge warning">"To swap"</span>
        } else {
          <span class="badge danger">"To take back"</span>
        }
      </li>
    }
  </ul>
}
