// Whether the wristbands on a crew's wrists are the ones that its route needs.
import calls
import icons { Icon }
import ../../src/crews
import ../../src/festival { ShownCrew, ShownZone }
import ../../src/printed_bands { BandStatus, SeenZone, Swap }
import ./effects { wristband_change }
import ./job_parts { is_cut_off }

pub table Standing | label: Str   | tone: HtmlName {
  cut_off          | "Cut off"    | "danger"
  to_swap          | "To swap"    | "warning"
  to_collect       | "To collect" | "primary"
  ready            | "Handed out" | "success"
}

pub fn standing_of(crew: ShownCrew) -> Standing {
  if is_cut_off(crew) { return :cut_off }
  match crew.band {
    :to_take_back => :cut_off
    :not_handed_out => :to_collect
    :out_of_date(_) => :to_swap
    :current => :ready
  }
}

fn changes_zones(swap: Swap) -> Bool {
  not swap.change.gains.is_empty() or not swap.change.loses.is_empty()
}

fn what_differs(swap: Swap) -> Text {
  var parts = swap.renames.map(rename => "{rename.printed} is now {rename.today}.")
  if changes_zones(swap) { parts.insert(0, wristband_change(swap.change)) }
  parts.join(" ")
}

// For someone whose own wristband is on the list to take back.
pub view OldBandNotice(is_another_shown: Bool) {
  <p class="alert warning" role="status">
    "Hand in your old wristband to the organizers"
    if is_another_shown { ", and collect this one." } else { "." }
  </p>
}

// For the crew. Someone who has an old one has been told to collect this already.
pub view BandAdvice(band: BandStatus, has_old_one: Bool) {
  match band {
    :not_handed_out => if not has_old_one {
      <p class="alert">"Collect this wristband from the organizers."</p>
    }
    :out_of_date(swap) => {
      <p class="alert warning" role="status">
        if changes_zones(swap) { "Your route has changed" } else { "A zone has been renamed" }
        ", so swap your wristband for this one. {what_differs(swap)}"
      </p>
    }
    :to_take_back => {
      <p class="alert warning" role="status">"Hand in your wristband to the organizers."</p>
    }
    :current => {}
  }
}

// For whoever is at the wristband desk.
pub view HandOut(crew: ShownCrew, zones: [ShownZone]) {
  live shown = crew.wristband
    .filter_map(id => zones.first_where(zone => zone.id == id))
    .map(zone => SeenZone { id: zone.id, name_as_read: zone.name_as_read })
  live decision = calls.deciding_on(@shown)

  if crew.band is :current {
    <p class="alert success">"The crew has this wristband."</p>
  } else if crew.band is :to_take_back {
    <div class="alert hand-out warning">
      <p>"The crew is still wearing a wristband."</p>
      <a class="button" href="/take-back">"See those to take back"</a>
    </div>
  } else {
    <div class="alert hand-out" class.warning={crew.band is :out_of_date(_)}>
      <p>
        if crew.band is :out_of_date(swap) {
          "The crew's wristband is out of date. {what_differs(swap)}"
        } else {
          "The crew hasn't collected this wristband yet."
        }
      </p>
      <button class="primary" on.click={await Server.crews.hand_out(crew.id, @decision.seen)}>
        <Icon name={icons.check}/>"Mark as handed out"
      </button>
    </div>
  }
}
