// The offer of a better order for a crew's jobs, which only organizers see.
import calls
import ../../share/crew_effects { BandChange }
import ../../src/better_order { Offer }
import ../../src/festival { ShownZone }
import ./effects { wristband_change }
import ./parts { zone_name, zone_names }

pub view OrderOffer(crew_id: Text, offer: Offer, zones: [ShownZone]) {
  live decision = calls.deciding_on(offer)
  live change = BandChange {
    gains: offer.gains.map(id => zone_name(zones, id)),
    loses: offer.loses.map(id => zone_name(zones, id)),
  }

  <div class="alert order-offer" role="status">
    <p>
      <b>"The order {zone_names(zones, offer.jobs)} would score {offer.score}. "</b>
      {wristband_change(@change)}
    </p>
    <button on.click={await Server.better_order.accept(crew_id, @decision.seen)}>
      "Take this order"
    </button>
  </div>
}
