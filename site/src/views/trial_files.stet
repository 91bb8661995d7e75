// The browser keeps one trial. A file keeps another, or takes it to a colleague.
import browser
import icons { Icon }
import json
import uploads
import widgets/menus
import widgets/toasts
import ../rules/sample
import ../rules/trial { Trial }
import ../session

pub view TrialFiles() {
  <menus.Popover popup_label="Trial files">
    view label() { <Icon name={icons.folder}/> "File" }
    <div class="stack">
      <small class="muted">"A trial's file has its list, its plan and all of your repairs."</small>
      <button on.click={save_file()}>"Save this trial"</button>
      <uploads.FileButton accept=".json" multiple={false} on.files={open_file(value)}>
        "Open a saved trial"
      </uploads.FileButton>
      <button on.click={open(sample.trial())}>"Open the sample"</button>
    </div>
  </menus.Popover>
}

fn save_file() {
  menus.close_popover()
  Files.download(File([json.encode(session.trial)], "{session.trial.name} trial.json".trim()))
}

action open_file(files: List<File>) {
  restart if running

  text = (await Files.read_text(files.first() else return)) else ""
  match Trial.from_file(text) {
    some(found) => open(found)
    none =>
      toasts.show("That isn't a saved trial. For a combine's list, choose New trial.", kind: :error)
  }
}

fn open(found: Trial) {
  menus.close_popover()
  session.open(found)
  toasts.show("Opened. Undo brings back the trial that you had.")
}
