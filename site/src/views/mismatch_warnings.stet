// A trial that was saved earlier may have a plan or a list that the form would refuse, or would
// read another way.
import ../rules/earlier_trials { list_mismatch, plan_mismatch }
import ../rules/plan { Plan }
import ../session

pub view MismatchWarnings(plan: Plan) {
  // With these apart from the trial, a repair doesn't have its text read again.
  live plan_text = session.trial.plan_text
  live log_text = session.trial.log_text
  live units = session.trial.settings.units
  live opened_plan = plan

  live in_plan = plan_mismatch(@plan_text, @units, @opened_plan)
  live in_list = list_mismatch(@log_text, @units, try session.list)

  if @in_plan is not none {
    <p class="alert warning plan-fault" role="alert">
      "This trial's plan needs mending before you rely on its yields. Choose Edit data, and lay it on the field again."
    </p>
  }
  if @in_list is some(mismatch) {
    <p class="alert warning list-fault" role="alert">
      match mismatch {
        :refused => "This trial's list needs mending before you rely on its yields. Choose Edit data to see why."
        :read_another_way => "A note in this trial's list is counted as a weighing, so don't rely on its yields. Choose Edit data, and lay it on the field again."
      }
    </p>
  }
}
