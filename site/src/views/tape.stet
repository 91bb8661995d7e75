// The whole log as a row of bars. Its dips should fall on the marks for the alleys.
import ../rules/harvest { Harvest }
import ../rules/ledger { Entry }
import ../session

pub view Tape(harvest: Harvest) {
  live entries = ledger.entries(harvest)

  <figure class="card tape wide-only">
    <figcaption>
      <b>"The combine's list, #1 to #{@entries.size}. "</b>
      <span class="muted">
        if harvest.plan.has_alleys() {
          "Each dip should sit on an alley's mark."
        } else {
          "With no alleys, only pins can confirm the order."
        }
      </span>
    </figcaption>
    <svg
      viewBox="0 0 {@entries.size} 116"
      preserveAspectRatio="none"
      role="img"
      aria-label="A bar for each weighing. The Weighings tab lists them."
    >
      for entry in @entries {
        <Bar entry={entry} is_chosen={entry.spot is not none and entry.spot == session.chosen}/>
      }
    </svg>
  </figure>
}

view Bar(entry: Entry, is_chosen: Bool) {
  <g
    role="presentation"
    class="look-{entry.look.name}"
    class.chosen={is_chosen}
    class.pinned={entry.status == :pinned}
    transform="translate({entry.number - 1})"
    on.click={session.choose(entry.spot)}
  >
    <rect class="slot" width="1" height="116"/>
    <rect
      class="bar"
      x="0.12"
      y={100 - entry.percent_high}
      width="0.76"
      height={entry.percent_high}
    />
    if entry.is_in_alley { <rect class="alley-mark" y="105" width="1" height="11"/> }
  </g>
}
