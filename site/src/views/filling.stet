// The choice to fill in missing moistures, and how many plots that has filled.
import ../session

pub view Filling(filled_count: Int) {
  is_on = session.trial.fills_moistures

  <div class="row filling">
    <label>
      <input type="checkbox" checked={is_on} on.change={session.set_filling(checked)}/>
      "Fill in missing moistures"
    </label>
    <p>
      <strong role="status">
        if is_on { "{filled_count.with_noun("plot is", "plots are")} filled. " }
      </strong>
      <span class="muted">
        "With this ticked, a plot that has no moisture takes the mean of its variety's used plots."
      </span>
    </p>
  </div>
}
