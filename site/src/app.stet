import icons { Icon }
import site
import widgets/dialog
import widgets/shortcuts { Command }
import widgets/toasts
import widgets/tooltips
import ./rules/harvest { Harvest }
import ./rules/trial { Trial }
import ./rules/wording
import ./views/data_form { DataForm }
import ./views/mismatch_warnings { MismatchWarnings }
import ./session
import ./views/trial_files { TrialFiles, UnsavedDialog }
import ./views/workspace { Workspace }

const config = site.Config { base: "./" }

type Step = back | forward

const commands = [
  Command { id: Step.back, label: "Undo", keys: "mod+z" },
  Command { id: Step.forward, label: "Redo", keys: "mod+shift+z" },
]

view Page() {
  var listener = shortcuts.Listener()

  <div
    class="app"
    on.keydown={match @listener.press(event, commands) else return {
      :back => session.step_back()
      :forward => session.step_forward()
    }}
  >
    <TopBar/>
    <main>
      if session.is_unreadable {
        <p class="alert warning unreadable" role="alert">
          "The trial that this browser kept can't be read, so this is the sample. If you saved a file of it, open that under File."
        </p>
      }
      if session.harvest is some(harvest) {
        <MismatchWarnings plan={harvest.plan}/>
        <StrayRepairs harvest={harvest}/>
        <Workspace harvest={harvest}/>
      } else {
        <p class="empty">"The saved plan or list can't be read. Choose Edit data to see why."</p>
      }
    </main>
    <tooltips.Tooltips/>
    <toasts.ToastList/>
    <dialog.ConfirmDialog/>
    <UnsavedDialog/>
  </div>
}

view StrayRepairs(harvest: Harvest) {
  live strays = harvest.stray_repairs()

  if not @strays.is_empty() {
    <p class="alert warning stray-repairs" role="alert">
      "These name a plot or a weighing that isn't there: {wording.repairs(@strays, harvest.plan)}. "
      "Remove them under Pins and repairs before you rely on the yields."
    </p>
  }
}

type Form = new_trial | edit_data

view TopBar() {
  var form: Form? = none

  action start(trial: Trial) {
    skip if running

    if await session.open(trial) { @form = none }
  }

  fn revise(trial: Trial) {
    session.revise(trial)
    @form = none
  }

  <header class="top">
    <Icon name={icons.tractor}/>
    <hgroup><h1>"Harvest Weights to Plots"</h1><p>{session.trial.name}</p></hgroup>
    <div class="row end">
      <button
        class="ghost icon"
        aria-label="Undo"
        data-tip="Undo"
        disabled={not session.can_undo}
        on.click={session.step_back()}
      >
        <Icon name={icons.undo_2}/>
      </button>
      <button
        class="ghost icon"
        aria-label="Redo"
        data-tip="Redo"
        disabled={not session.can_redo}
        on.click={session.step_forward()}
      >
        <Icon name={icons.redo_2}/>
      </button>
      <TrialFiles/>
      <button on.click={@form = :edit_data}><Icon name={icons.pencil}/>"Edit data"</button>
      <button class="primary" on.click={@form = :new_trial}>
        <Icon name={icons.clipboard_paste}/>"New trial"
      </button>
    </div>
  </header>
  match @form {
    some(:new_trial) => <DataForm
      title="New trial"
      original={Trial {
        settings: session.trial.settings,
        level: :five_percent,
        fills_moistures: false,
      }}
      harvest={none}
      on.save={start(value)}
      on.close={@form = none}
    />
    some(:edit_data) => <DataForm
      title="The trial's data"
      original={session.trial}
      harvest={session.harvest}
      on.save={revise(value)}
      on.close={@form = none}
    />
    none => {}
  }
}
