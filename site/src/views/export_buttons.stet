import browser
import icons { Icon }
import widgets/toasts
import ../rules/exports
import ../rules/harvest { Harvest }
import ../rules/student { Level }
import ../session

pub view ExportButtons(harvest: Harvest, level: Level) {
  <div class="row end">
    <button class="ghost" on.click={copy_text(exports.by_variety(harvest, level, separator: '\t'))}>
      <Icon name={icons.clipboard_copy}/>"Copy varieties"
    </button>
    <button on.click={download("plots", exports.by_plot(harvest))}>
      <Icon name={icons.download}/>"Export plots"
    </button>
    <button class="primary" on.click={download("varieties", exports.by_variety(harvest, level))}>
      <Icon name={icons.download}/>"Export varieties"
    </button>
  </div>
}

// Excel needs the byte-order mark to read accents.
fn download(what: Str, text: Str) {
  name = "{session.trial.name} {what}.csv"
  Files.download(File(["\u{feff}{text}"], name.trim()))
}

action copy_text(text: Text) {
  skip if running

  if await Clipboard.write(text) {
    toasts.show("Copied. Paste it into a spreadsheet.", kind: :success)
  } else {
    toasts.show("This browser wouldn't copy it. Export it instead.", kind: :error)
  }
}
