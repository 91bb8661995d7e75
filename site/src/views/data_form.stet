// Where the log and the plan are pasted, and the plots' size is given.
import icons { Icon }
import router
import uploads
import widgets/dialog
import widgets/toasts
import ../rules/earlier_trials
import ../rules/grain { Settings, Units }
import ../rules/harvest { Harvest }
import ../rules/log { Moisture }
import ../rules/plan { Measure, Plan }
import ../rules/plan_text
import ../rules/preview { Preview }
import ../rules/repairs { Repair }
import ../rules/trial { Trial, stale_repairs }
import ../rules/wording

// `harvest` is what `original` works out to, and is none if that's new or can't be read.
pub view DataForm(title: Str, original: Trial, harvest: Harvest?, on.save: Trial, on.close) {
  var name = original.name
  var log_text = original.log_text
  var plan = original.plan_text
  var units = original.settings.units
  var settings: Settings? = original.settings

  // `original` follows what other tabs save, and the fields don't.
  var opened_with = entries_of(original)
  live is_edited =
    Entries { name: @name, log_text: @log_text, plan: @plan, settings: @settings } != @opened_with
  live is_outdated = not original.log_text.is_empty() and entries_of(original) != @opened_with

  live log_preview = preview.of_log(@log_text, @units)
  live plan_preview = preview.of_plan(@plan, @units)
  live is_ready = @log_preview.is_usable and @plan_preview.is_usable and @settings is not none
  live stale = stale_in(original, harvest, @plan, @log_text, @units)

  task guard_entries {
    run while @is_edited

    await router.ask_before_leaving("Discard what you've entered?")
  }

  fn save() {
    var trial = Trial {
      ..original,
      name: @name.trim(),
      plan_text: @plan,
      log_text: @log_text,
      settings: @settings else return,
    }

    for repair in @stale { trial.repairs.remove(repair) }
    on.save(earlier_trials.under_todays_rules(trial))
  }

  action cancel() {
    skip if running

    if not @is_edited
        or await dialog.confirm(
          "Discard what you've entered?",
          accept: "Discard",
          decline: "Keep editing",
        ) {
      await on.close()
    }
  }

  <dialog.AlertDialog class="data-form" aria-label={title} on.close={cancel()}>
    <h2>{title}</h2>
    if original.log_text.is_empty() {
      <p class="muted">
        "It takes the place of the trial that's open. Nothing that you paste leaves this browser."
      </p>
    }
    <form on.submit={if @is_ready { save() }}>
      <label>"Trial's name" <input value={edit @name}/></label>
      <div class="columns">
        <Paste
          label="Combine's list"
          text={edit @log_text}
          preview={@log_preview}
          example={preview.log_example}
        >
          "A line for each weighing, in order, with its weight and then its moisture. "
          "With headings, there can be other columns too. Begin a note with “# ”."
        </Paste>
        <Paste
          label="Field plan"
          text={edit @plan}
          preview={@plan_preview}
          example={preview.plan_example}
        >
          "A table of range, column and variety, and if you like plot, rep, length, width or area. "
          "Or a map, with a variety in each cell. Leave off a map's edge labels, which would be read as varieties. "
          "Write “alley” or “border” wherever else the combine weighed."
        </Paste>
      </div>
      <SettingsFields first={original.settings} units={edit @units} on.change={@settings = value}/>
      if @is_outdated {
        <p class="alert warning outdated" role="alert">
          "Another tab has changed this trial since you opened the form. Laying this on the field would undo that, and Cancel keeps it."
        </p>
      }
      if not @stale.is_empty() {
        <div class="alert warning stale" role="alert">
          <div>
            "These will be removed, since "
            if harvest is some(before) {
              "their plots or weighings have changed: {wording.repairs(@stale, before.plan)}."
            } else {
              "they can't be checked against what was saved: {wording.repairs(@stale, Plan(Map()))}."
            }
          </div>
        </div>
      }
      <footer>
        <button type="button" on.click={cancel()}>"Cancel"</button>
        <button class="primary" disabled={not @is_ready}>"Lay it on the field"</button>
      </footer>
    </form>
  </dialog.AlertDialog>
}

data Entries { name: Text, log_text: Text, plan: Text, settings: Settings? }

fn entries_of(trial: Trial) -> Entries {
  Entries {
    name: trial.name,
    log_text: trial.log_text,
    plan: trial.plan_text,
    settings: trial.settings,
  }
}

// While a paste can't be read, it can't be saved either, so there's nothing to warn of. A list
// that's only in the wrong units has the same weighings in the right ones.
fn stale_in(
  original: Trial,
  harvest: Harvest?,
  plan: Str,
  log_text: Str,
  units: Units,
) -> List<Repair> {
  before = harvest else return original.repairs.all
  stale_repairs(
    before,
    plan_text.read(plan, units).plan,
    log.read(log_text, none).weighings,
  ) catch _ {
    []
  }
}

view Paste(label: Str, edit text: Text, preview: Preview, example: Str, children: view()) {
  action open(files: List<File>) {
    restart if running

    if await Files.read_text(files.first() else return) is some(contents) {
      @text = contents
    } else {
      toasts.show(
        "That file isn't UTF-8 text. Open it in a spreadsheet, and paste its cells here.",
        kind: :error,
      )
    }
  }

  <uploads.DropZone class="paste" on.files={open(value)}>
    <div class="row">
      <h3>{label}</h3>
      <uploads.FileButton
        class="small ghost end"
        aria-label="Open a file: {label}"
        accept=".csv,.tsv,.txt"
        multiple={false}
        on.files={open(value)}
      >
        <Icon name={icons.folder_open}/>"Open a file"
      </uploads.FileButton>
    </div>
    <textarea
      aria-label={label}
      wrap="off"
      spellcheck="false"
      placeholder={example}
      value={edit @text}
    ></textarea>
    <div role="status">
      <p class={if preview.is_usable { "success" } else { "danger" }}>
        if not @text.is_blank() { {preview.message} }
      </p>
      if not preview.caution.is_empty() { <p class="warning">{preview.caution}</p> }
    </div>
    <small class="muted">children()</small>
  </uploads.DropZone>
}

// It gives none while any of its fields is blank or wrong.
view SettingsFields(first: Settings, edit units: Units, on.change: Settings?) {
  var length: Measure? = first.length
  var width: Measure? = first.width
  var standard_moisture: Moisture? = first.standard_moisture
  var least_weight: Measure? = first.least_weight

  fn entered() -> Settings? {
    Settings {
      units: @units,
      length: try @length,
      width: try @width,
      standard_moisture: try @standard_moisture,
      least_weight: try @least_weight,
    }
  }

  // A size that was meant in feet mustn't pass for one in meters.
  fn change_units() {
    @length = if @units == first.units { first.length } else { none }
    @width = if @units == first.units { first.width } else { none }
    on.change(entered())
  }

  <div class="settings" on.input={on.change(entered())}>
    <label>
      "Units"
      <select value={edit @units} on.change={change_units()}>
        for choice in Units.all { <option value={choice.name}>{choice.label}</option> }
      </select>
    </label>
    <label>
      "Plot length ({@units.length})" <input inputmode="decimal" required value={edit @length}/>
    </label>
    <label>
      "Plot width ({@units.length})" <input inputmode="decimal" required value={edit @width}/>
    </label>
    <label>
      "Standard moisture (%)" <input inputmode="decimal" required value={edit @standard_moisture}/>
    </label>
    <label>
      "Empty under ({@units.weight})"
      <input inputmode="decimal" required value={edit @least_weight}/>
    </label>
  </div>
  if entered() is none {
    <p class="danger">
      "Fill in all four numbers, to two decimals at most. The moisture has to be under 100, and the others above 0."
    </p>
  }
}
