// The chosen plot, and what can be done to it.
import icons { Icon }
import ../rules/grain
import ../rules/harvest { Harvest, Stop }
import ../rules/repairs { Repair }
import ../rules/wording
import ../session
import ./repair_list { OnceButton }

pub view Inspector(harvest: Harvest) {
  <section class="card stack inspector" aria-label="Chosen plot" tabindex="-1">
    if session.chosen is some(spot) and harvest.stop_at(spot) is some(stop) {
      <Facts harvest={harvest} stop={stop}/>
      <Actions harvest={harvest} stop={stop}/>
    } else {
      has_alleys = harvest.plan.has_alleys()
      <h2>
        if has_alleys { "Alleys should weigh nothing" } else { "Only pins can confirm the order" }
      </h2>
      <p class="muted">
        "This is the combine's list, laid along its route. "
        if has_alleys { "Wherever red begins, the list slipped just before. " }
        "Choose a plot to pin it, skip it, or join its weighings."
      </p>
    }
  </section>
}

view Facts(harvest: Harvest, stop: Stop) {
  units = harvest.settings.units

  <hgroup>
    <h2>
      "{wording.capitalized(stop.cell.title())} " <span class="muted">{stop.cell.variety}</span>
    </h2>
    <p>
      "Range {stop.spot.range}, column {stop.spot.column}"
      if stop.cell.block is some(block) { " · Block {block}" }
      if stop.cell.kind == :plot {
        " · {harvest.settings.area_of(stop.cell).to_fixed(1)} {units.length}²"
      }
    </p>
  </hgroup>
  <dl class="facts">
    if stop.fate.shown() is some(load) {
      <div>
        <dt>
          if stop.fate is :held(_) { "Would be " } else { "Weighing " } {wording.numbers(load)}
        </dt>
        <dd class.danger={harvest.looks_wrong(stop)}>{wording.reading(stop.grain, units)}</dd>
      </div>
    }
    <div>
      <dt>"Yield"</dt>
      <dd>
        match stop.outcome {
          :used(amount) => "{wording.yield(amount, units)} {units.yield}"
          :missing(gap) => "{gap.label}"
        }
      </dd>
    </div>
  </dl>
  if stop.filled is some(moisture) {
    <p class="alert filled">
      "Its moisture of {moisture}% is filled in, from its variety's other plots."
    </p>
  }
  if stop.doubt is some(doubt) { <p class="alert warning doubt">{doubt.label}</p> }
}

view Actions(harvest: Harvest, stop: Stop) {
  pinned = harvest.repairs.pin_at(stop.spot)

  if pinned is none and stop.fate != :skipped {
    <PinForm
      key="{stop.spot.range} {stop.spot.column} {stop.fate.shown()?.first else -1}"
      harvest={harvest}
      stop={stop}
    />
  }
  <div class="row actions">
    if pinned is some(weighing) {
      <OnceButton on.press={session.take_back(:pin(stop.spot, weighing))}>"Unpin"</OnceButton>
    } else {
      <Toggle
        repair={:skip(stop.spot)}
        make="Skip"
        unmake="Unskip"
        tip="The combine recorded nothing here"
      />
    }
    if stop.fate.shown() is some(load) {
      if load.end < harvest.weighings.size {
        <OnceButton
          data-tip="The next weighing is the rest of this plot"
          on.press={session.make([:join(load.end)])}
        >
          "Join {wording.number(load.end)}"
        </OnceButton>
      }
      if load.end - load.first > 1 {
        <OnceButton on.press={session.take_back(:join(load.end - 1))}>"Unjoin"</OnceButton>
      } else if pinned is none {
        <OnceButton
          data-tip="This weighing is a repeat or a test"
          on.press={session.make([:drop(load.first)])}
        >
          "Drop {wording.number(load.first)}"
        </OnceButton>
      }
    }
    if stop.cell.kind == :plot and stop.fate != :skipped {
      <Toggle
        repair={:leave_out(stop.spot)}
        make="Leave out"
        unmake="Count again"
        tip="It keeps its weighing, but isn't averaged"
      />
    }
  </div>
}

view Toggle(repair: Repair, make: Str, unmake: Str, tip: Literal) {
  is_made = session.trial.repairs.has(repair)

  <OnceButton
    data-tip={tip}
    on.press={if is_made { session.take_back(repair) } else { session.make([repair]) }}
  >
    if is_made { {unmake} } else { {make} }
  </OnceButton>
}

view PinForm(harvest: Harvest, stop: Stop) {
  var typed = if stop.fate.shown() is some(load) { "{load.first + 1}" } else { "" }
  live weighing = wording.read_number(@typed, harvest.weighings.size)

  <form class="pin-form" on.submit={session.make([:pin(stop.spot, @weighing else return)])}>
    <label>
      "Its weighing is #" <input inputmode="numeric" autocomplete="off" value={edit @typed}/>
    </label>
    <button class="small" disabled={@weighing is none}><Icon name={icons.map_pin}/>"Pin"</button>
    <small class="muted" role="status">
      if @weighing is some(weighing) {
        if weighing != stop.fate.shown()?.first {
          weighed = grain.combine([harvest.weighings[weighing]])
          "{wording.number(weighing)} has {wording.reading(weighed, harvest.settings.units)}."
        }
      } else {
        "Give a number from 1 to {harvest.weighings.size}."
      }
    </small>
  </form>
}
