// The combine's list. A spare weighing is on no plot, so this is where it can be joined or dropped.
import extra/data_table { FilterOption, column }
import ../rules/harvest { Harvest }
import ../rules/ledger { Entry, Status }
import ../rules/plan { Spot }
import ../rules/wording
import ../session
import ./repair_list { OnceButton }

pub view Weighings(harvest: Harvest, on.show: Spot) {
  live entries = ledger.entries(harvest)
  live columns = [
    column("number", "#", width: 72),
    column("weight", "Weight ({harvest.settings.units.weight})"),
    column("moisture", "Moisture (%)"),
    column("place", "Place"),
    column("variety", "Variety"),
    column("status", "Status", options: Status.all.map(it => FilterOption {
      value: it.name,
      label: it.label,
    })),
    data_table.actions_column("Repairs", width: 200),
  ]
  live table = data_table.table(@entries, entry => "{entry.number}", @columns, is_paged: false)

  <div class="card">
    <data_table.DataTable
      table={@table}
      label="The combine's weighings"
      cards={false}
      style.max-height="72vh"
    >
      view cell(entry, field) {
        match field {
          "weight" => "{entry.weight.map(it => wording.as_read(it)) else ""}"
          "moisture" => "{entry.moisture.map(it => wording.as_read(it)) else ""}"
          "place" => if entry.spot is some(spot) {
            <button class="link" on.click={on.show(spot)}>
              {entry.place} if entry.status == :held { "?" }
            </button>
          }
          "status" => <span
            class="badge"
            class.warning={entry.status == :held}
            class.primary={entry.status == :pinned}
          >
            {entry.status.label}
          </span>
          "actions" => <Actions entry={entry}/>
          else => "{@table.cell_text(entry, field)}"
        }
      }
    </data_table.DataTable>
  </div>
}

view Actions(entry: Entry) {
  index = entry.number - 1

  if entry.status == :dropped {
    <OnceButton aria-label="Restore #{entry.number}" on.press={session.take_back(:drop(index))}>
      "Restore"
    </OnceButton>
  } else if entry.is_joined {
    <OnceButton aria-label="Unjoin #{entry.number}" on.press={session.take_back(:join(index))}>
      "Unjoin"
    </OnceButton>
  } else {
    if index > 0 {
      <OnceButton class="ghost" on.press={session.make([:join(index)])}>
        "Join to #{entry.number - 1}"
      </OnceButton>
    }
    <OnceButton
      class="ghost"
      aria-label="Drop #{entry.number}"
      on.press={session.make([:drop(index)])}
    >
      "Drop"
    </OnceButton>
  }
}
