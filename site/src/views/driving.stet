// How the combine drove: the controls, and the track that they draw.
import ../rules/plan { Plan }
import ../rules/route { Corner, Driving, Heading, Pattern }
import ../rules/track
import ../session

pub view DrivingControls(driving: Driving) {
  <label>
    "Starting corner"
    <select value={driving.corner} on.change={session.drive(Driving { ..driving, corner: value })}>
      for choice in Corner.all { <option value={choice.name}>{choice.label}</option> }
    </select>
  </label>
  <label>
    "Driving"
    <select
      value={driving.heading}
      on.change={session.drive(Driving { ..driving, heading: value })}
    >
      for choice in Heading.all { <option value={choice.name}>{choice.label}</option> }
    </select>
  </label>
  <label>
    "Pattern"
    <select
      value={driving.pattern}
      on.change={session.drive(Driving { ..driving, pattern: value })}
    >
      for choice in Pattern.all { <option value={choice.name}>{choice.label}</option> }
    </select>
  </label>
}

pub view Track(plan: Plan, driving: Driving) {
  live passes = track.passes(plan, driving)

  <g class="track" aria-hidden="true">
    for pass in @passes {
      <line x1={pass.start.0} y1={pass.start.1} x2={pass.end.0} y2={pass.end.1}/>
      // The other patterns' turns would lie on top of each other.
      if driving.pattern == :serpentine and @passes.get(pass.number) is some(next) {
        <line x1={pass.end.0} y1={pass.end.1} x2={next.start.0} y2={next.start.1}/>
      }
      <g
        class="pass {pass.direction.name}"
        class.first={pass.number == 1}
        transform="translate({pass.start.0} {pass.start.1})"
      >
        <path d="M-8 8 v-11 l8 -8 l8 8 v11 z"/>
        <text y="3.3">"{pass.number}"</text>
      </g>
    }
  </g>
}
