import icons { Icon }
import site
import widgets/shortcuts { Command }
import widgets/toasts
import widgets/tooltips
import ./session
import ./views/field { Field }
import ./views/inspector { Inspector }
import ./views/repair_list { RepairList }
import ./views/worklist { Worklist }
import ./rules/harvest { Harvest }

const config = site.Config { base: "./" }

type Step = back | forward

const commands = [
  Command { id: Step.back, label: "Undo", keys: "mod+z" },
  Command { id: Step.forward, label: "Redo", keys: "mod+shift+z" },
]

view Page() {
  var listener = shortcuts.Listener()

  <div
    class="app"
    on.keydown={match @listener.press(event, commands) else return {
      :back => session.step_back()
      :forward => session.step_forward()
    }}
  >
    <TopBar/>
    <main>
      if session.harvest is some(harvest) { <Workbench harvest={harvest}/> }
    </main>
    <tooltips.Tooltips/>
    <toasts.ToastList/>
  </div>
}

view Workbench(harvest: Harvest) {
  <div class="workbench">
    <Field harvest={harvest}/>
    <aside class="stack">
      <Inspector harvest={harvest}/>
      <Worklist harvest={harvest}/>
      <RepairList harvest={harvest}/>
    </aside>
  </div>
}

view TopBar() {
  <header class="top">
    <Icon name={icons.tractor}/>
    <hgroup><h1>"Harvest Weights to Plots"</h1><p>{session.trial.name}</p></hgroup>
    <div class="row end">
      <button
        class="ghost icon"
        aria-label="Undo"
        data-tip="Undo"
        disabled={not session.can_undo}
        on.click={session.step_back()}
      >
        <Icon name={icons.undo_2}/>
      </button>
      <button
        class="ghost icon"
        aria-label="Redo"
        data-tip="Redo"
        disabled={not session.can_redo}
        on.click={session.step_forward()}
      >
        <Icon name={icons.redo_2}/>
      </button>
    </div>
  </header>
}
