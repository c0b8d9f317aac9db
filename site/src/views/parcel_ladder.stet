// The choice of a cap on parcels, with what each cap would come to.
import ../advice/ladder { Rung }
import ../state/planner
import ../state/store
import ./words { price }

pub view ParcelLadder() {
  report = planner.report else return

  <div class="ladder" role="radiogroup" aria-label="Most parcels">
    for rung in report.ladder key rung.cap else 0 { <Choice rung={rung}/> }
  </div>
}

view Choice(rung: Rung) {
  title = if rung.cap is some(cap) { "At most {cap}" } else { "No limit" }

  <label class.incomplete={rung.unavailable > 0}>
    <input
      type="radio"
      name="parcels"
      checked={store.wanted.max_parcels == rung.cap}
      on.change={store.cap_parcels(rung.cap)}
    />
    <span class="title">{title}</span>
    <span class="outcome amount" class.stale={planner.is_stale}>
      if rung.unavailable > 0 { <small class="warning">"{rung.unavailable} missing "</small> }
      {price(rung.total)}
    </span>
  </label>
}
