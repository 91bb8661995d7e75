// What the mark for being with the best means, or why there's none, and the choice of its level.
import icons { Icon }
import ../rules/comparison { Comparison }
import ../rules/student { Level }
import ../session

pub view Differences(compared: Comparison, level: Level) {
  <div class="row differences">
    match compared.precision {
      :known(_) => <p>
        <Icon class="star" name={icons.star}/><strong>"With the best: "</strong>
        "it ranks 1, or trails one that does by no more than their own margin. "
        "Fewer plots make a wider margin, so a variety can have a star where a higher one hasn't."
      </p>
      :unlinked(pair) => <p class="alert warning">
        "{pair.one} and {pair.other} aren't linked: they have no used plots in the same block, even through other varieties. "
        "So there's no adjusted yield, LSD, CV or mark for the best, and the plain means decide the ranks."
      </p>
      :no_freedom => <p>
        "Too few plots are repeated to leave any degrees of freedom, so there's no LSD, CV or mark for the best."
      </p>
      :one_variety => <p>
        "Only one variety has a yield, so there's no LSD, CV or mark for the best."
      </p>
      :no_yields => <p>"No plot has a yield, so there's nothing to compare."</p>
    }
    <label>
      "Significance level"
      <select value={level} on.change={session.set_level(value)}>
        for choice in Level.all { <option value={choice.name}>{choice.label}</option> }
      </select>
    </label>
  </div>
}

pub view BestMark() {
  <span role="img" aria-label="With the best" data-tip="With the best">
    <Icon class="star" name={icons.star}/>
  </span>
}
