// The browser keeps one trial. A file keeps another, or takes it to a colleague.
import browser
import icons { Icon }
import uploads
import widgets/dialog
import widgets/menus
import widgets/toasts
import ../rules/sample
import ../rules/trial { Trial }
import ../session

pub view TrialFiles() {
  <menus.Popover popup_label="Trial files">
    view label() { <Icon name={icons.folder}/> "File" }
    <div class="stack">
      <small class="muted">"A trial's file has its list, its plan and all of your repairs."</small>
      <button on.click={save_file()}>"Save this trial"</button>
      <uploads.FileButton accept=".json" multiple={false} on.files={open_file(value)}>
        "Open a saved trial"
      </uploads.FileButton>
      <button on.click={open(sample.trial())}>"Open the sample"</button>
    </div>
  </menus.Popover>
}

fn save_file() {
  menus.close_popover()
  session.save_file()
}

action open_file(files: List<File>) {
  restart if running

  text = (await Files.read_text(files.first() else return)) else ""
  match Trial.from_file(text) {
    some(found) => open(found, is_from_file: true)
    none =>
      toasts.show("That isn't a saved trial. For a combine's list, choose New trial.", kind: :error)
  }
}

action open(found: Trial, is_from_file: Bool = false) {
  skip if running

  menus.close_popover()
  if await session.open(found, is_from_file: is_from_file) {
    toasts.show("Opened. Undo brings back the trial that you had.")
  }
}

// The question that `session.open` asks.
pub view UnsavedDialog() {
  name = session.trial.name
  title = if name.is_empty() { "Save your unnamed trial first?" } else { "Save “{name}” first?" }

  if session.is_asking {
    <dialog.AlertDialog class="unsaved" aria-label={title} on.close={session.answer(:cancel)}>
      <h2>{title}</h2>
      <p>
        "This browser keeps only one trial, so the other will take its place. Any work that isn't in a file will be lost."
      </p>
      <footer>
        <button type="button" on.click={answer(event, :cancel)}>"Cancel"</button>
        <button type="button" on.click={answer(event, :discard)}>"Go on without saving"</button>
        <button type="button" class="primary" on.click={answer(event, :save)}>
          "Save and go on"
        </button>
      </footer>
    </dialog.AlertDialog>
  }
}

// The second half of a double click on the button that brought the question doesn't answer it.
fn answer(click: PointerEvent, choice: session.Answer) {
  if click.click_count < 2 { session.answer(choice) }
}
