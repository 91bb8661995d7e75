import ../rules/harvest { Harvest }
import ../rules/skipped_passes
import ../session

pub view SkippedPasses(harvest: Harvest) {
  live passes = skipped_passes.find(harvest, session.trial.driving)

  for pass in @passes {
    <p class="alert warning skipped-pass" role="alert">
      "Every stop in {pass} is skipped, and the route assumes that the combine still drove it. "
      "If it didn't, other plots may have the wrong grain, so take {pass} out of the plan under Edit data."
    </p>
  }
}
