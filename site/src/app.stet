import icons { Icon }
import site
import widgets/dialog
import widgets/shortcuts { Command }
import widgets/toasts
import widgets/tooltips
import ./rules/harvest { Harvest }
import ./rules/log { HarvestLog }
import ./rules/plan { Plan }
import ./rules/plan_text
import ./rules/sheet
import ./rules/trial { Trial }
import ./rules/wording
import ./views/data_form { DataForm }
import ./session
import ./views/trial_files { TrialFiles, UnsavedDialog }
import ./views/workspace { Workspace }

const config = site.Config { base: "./" }

type Step = back | forward

const commands = [
  Command { id: Step.back, label: "Undo", keys: "mod+z" },
  Command { id: Step.forward, label: "Redo", keys: "mod+shift+z" },
]

view Page() {
  var listener = shortcuts.Listener()

  <div
    class="app"
    on.keydown={match @listener.press(event, commands) else return {
      :back => session.step_back()
      :forward => session.step_forward()
    }}
  >
    <TopBar/>
    <main>
      if session.is_unreadable {
        <p class="alert warning unreadable" role="alert">
          "The trial that this browser kept can't be read, so this is the sample. If you saved a file of it, open that under File."
        </p>
      }
      if session.harvest is some(harvest) {
        <PlanFault plan={harvest.plan}/>
        <ListFault/>
        <StrayRepairs harvest={harvest}/>
        <Workspace harvest={harvest}/>
      } else {
        <p class="empty">"The saved plan or list can't be read. Choose Edit data to see why."</p>
      }
    </main>
    <tooltips.Tooltips/>
    <toasts.ToastList/>
    <dialog.ConfirmDialog/>
    <UnsavedDialog/>
  </div>
}

// A trial that was saved under earlier rules may have a plan that the form would refuse, or would
// read another way.
view PlanFault(plan: Plan) {
  // With these two apart from the trial, a repair doesn't have the plan read again.
  live text = session.trial.plan_text
  live units = session.trial.settings.units
  live if_pasted: Plan? = (plan_text.read(@text, @units).plan) catch _ { none }

  if @if_pasted != plan {
    <p class="alert warning plan-fault" role="alert">
      "This trial's plan needs mending before you rely on its yields. Choose Edit data, and lay it on the field again."
    </p>
  }
}

// The same goes for its list.
view ListFault() {
  live text = session.trial.log_text
  live units = session.trial.settings.units
  live if_pasted: HarvestLog? = log.read(@text, @units) catch _ { none }
  live has_notes_in_cells = sheet.has_notes_in_cells(@text)

  if @if_pasted is none {
    <p class="alert warning list-fault" role="alert">
      "This trial's list needs mending before you rely on its yields. Choose Edit data to see why."
    </p>
  } else if @has_notes_in_cells and not session.trial.has_notes_in_cells {
    <p class="alert warning list-fault" role="alert">
      "A note in this trial's list is counted as a weighing, so don't rely on its yields. Choose Edit data, and lay it on the field again."
    </p>
  }
}

view StrayRepairs(harvest: Harvest) {
  live strays = harvest.stray_repairs()

  if not @strays.is_empty() {
    <p class="alert warning stray-repairs" role="alert">
      "These name a plot or a weighing that isn't there: {wording.repairs(@strays, harvest.plan)}. "
      "Remove them under Pins and repairs before you rely on the yields."
    </p>
  }
}

type Form = new_trial | edit_data

view TopBar() {
  var form: Form? = none

  action start(trial: Trial) {
    skip if running

    if await session.open(trial) { @form = none }
  }

  fn revise(trial: Trial) {
    session.revise(trial)
    @form = none
  }

  <header class="top">
    <Icon name={icons.tractor}/>
    <hgroup><h1>"Harvest Weights to Plots"</h1><p>{session.trial.name}</p></hgroup>
    <div class="row end">
      <button
        class="ghost icon"
        aria-label="Undo"
        data-tip="Undo"
        disabled={not session.can_undo}
        on.click={session.step_back()}
      >
        <Icon name={icons.undo_2}/>
      </button>
      <button
        class="ghost icon"
        aria-label="Redo"
        data-tip="Redo"
        disabled={not session.can_redo}
        on.click={session.step_forward()}
      >
        <Icon name={icons.redo_2}/>
      </button>
      <TrialFiles/>
      <button on.click={@form = :edit_data}><Icon name={icons.pencil}/>"Edit data"</button>
      <button class="primary" on.click={@form = :new_trial}>
        <Icon name={icons.clipboard_paste}/>"New trial"
      </button>
    </div>
  </header>
  match @form {
    some(:new_trial) => <DataForm
      title="New trial"
      original={Trial {
        settings: session.trial.settings,
        level: :five_percent,
        fills_moistures: false,
      }}
      harvest={none}
      on.save={start(value)}
      on.close={@form = none}
    />
    some(:edit_data) => <DataForm
      title="The trial's data"
      original={session.trial}
      harvest={session.harvest}
      on.save={revise(value)}
      on.close={@form = none}
    />
    none => {}
  }
}
