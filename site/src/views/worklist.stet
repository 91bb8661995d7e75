// What still has to be settled.
import ../rules/advice
import ../rules/harvest { Harvest }
import ../rules/report
import ../rules/slips { Slip }
import ../session
import ./repair_list { OnceButton }
import ../rules/plan { Spot }

pub view Worklist(harvest: Harvest, on.finish) {
  live found = slips.find(harvest)
  live crossed = slips.crossed_pins(harvest)

  <section class="card worklist" aria-label="To settle" tabindex="-1">
    if @found.is_empty() and @crossed.is_empty() {
      <Settled harvest={harvest} on.finish={on.finish()}/>
    } else {
      <h2>"To settle"</h2>
    }
    <ul>
      for i, (before, after) in @crossed key i {
        <li>
          <h3>"Pins out of order"</h3>
          <p>
            "This route reaches {harvest.plan.title_at(before)} before {harvest.plan.title_at(after)}, "
            "but their weighings come the other way round. Check the corner and the pattern, or remove a pin."
          </p>
          <button class="small ghost" on.click={show(after)}>"Show"</button>
        </li>
      }
      for i, slip in @found key i { <SlipCard harvest={harvest} slip={slip}/> }
    </ul>
    if not session.notes.is_empty() {
      <div class="notes">
        <h3>"Driver's notes"</h3>
        for i, note in session.notes key i { <p>{note}</p> }
      </div>
    }
  </section>
}

// On a narrow screen, the picture is far above this list.
fn show(spot: Spot) {
  session.choose(spot)
  Window.scroll_into_view("field")
}

view Settled(harvest: Harvest, on.finish) {
  empty_plots = harvest.stops.count(stop => stop.outcome == :missing(:empty))

  <h2 class="success">"The counts agree"</h2>
  <p>"Nothing is held back."</p>
  if report.tally(harvest).alleys_with_grain > 0 {
    <p class="danger">"An alley is pinned to a weighing that has grain. Check that pin."</p>
  }
  if empty_plots > 0 {
    <p>"{empty_plots.with_noun("plot weighs", "plots weigh")} nothing, and won't be averaged."</p>
  }
  if not harvest.repairs.all.any(repair => repair is :pin(_, _)) {
    <p class="muted">
      if harvest.plan.has_alleys() {
        "Alleys can look right from a wrong corner too. "
      } else {
        "With no alleys, only pins can confirm the order. "
      }
      "To be sure, pin a plot whose weighing you know."
    </p>
  }
  <div class="row"><button on.click={on.finish()}>"See the yields"</button></div>
}

view SlipCard(harvest: Harvest, slip: Slip) {
  <li>
    <h3>
      {advice.headline(slip.stretch)}
      if slip.stretch.is_held {
        <span class="badge">"Held back"</span>
      } else {
        <span class="badge danger">"Still counted"</span>
      }
    </h3>
    <p class="muted extent">{advice.extent(slip.stretch, harvest.plan)}</p>
    <p>{advice.explanation(slip, harvest)}</p>
    <div class="row">
      if slip.clue is some(clue) {
        <OnceButton on.press={session.make(clue.repairs())}>{advice.remedy(clue)}</OnceButton>
      }
      if slip.place() is some(spot) {
        <button class="small ghost" on.click={show(spot)}>"Show"</button>
      }
    </div>
  </li>
}
