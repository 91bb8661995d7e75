// The harvest from the log's side: where each weighing went.
import fields
import ./harvest { Harvest }
import ./log { Hundredths, Thousandths }
import ./picture { Look }
import ./plan { Spot }
import ./wording

pub table Status | label: Str {
  placed         | "Placed"
  pinned         | "Pinned"
  held           | "Held back"
  dropped        | "Dropped"
}

// A weighing that's held back has the spot of its preview, if it has one. `percent_high` is its
// weight as a share of the heaviest.
pub data Entry {
  key number: Int,
  weight: Thousandths?,
  moisture: Hundredths?,
  percent_high: Int,
  is_joined: Bool,
  is_in_alley: Bool = false,
  status: Status,
  spot: Spot? = none,
  place: Text = "",
  variety: Text = "",
  look: Look = :held,
}

pub Entry is fields.Fields

pub fn entries(harvest: Harvest) -> List<Entry> {
  heaviest = F64(harvest.weighings.filter_map(weighing => weighing.weight).max() else 0)
  var all = List.filled_by(harvest.weighings.size, index => unplaced(harvest, index, heaviest))
  for stop in harvest.stops {
    load = stop.fate.shown() else continue
    for index in load.first..load.end {
      edit entry = all[index]
      entry.spot = stop.spot
      entry.place = wording.capitalized(stop.cell.title())
      entry.variety = stop.cell.variety
      entry.is_in_alley = stop.cell.kind == :alley
      entry.look = picture.look_of(harvest, stop)
      if stop.fate is :weighed(_) {
        entry.status = if harvest.repairs.has(:pin(stop.spot, index)) { :pinned } else { :placed }
      }
    }
  }

  all
}

fn unplaced(harvest: Harvest, index: Size, heaviest: F64) -> Entry {
  share = F64(harvest.weighings[index].weight else 0) / max(heaviest, 1.0)
  is_dropped = harvest.repairs.has(:drop(index))
  Entry {
    number: index + 1,
    weight: harvest.weighings[index].weight,
    moisture: harvest.weighings[index].moisture,
    percent_high: (100.0 * share).round().to_int_clamped(0, 100),
    is_joined: harvest.repairs.has(:join(index)),
    status: if is_dropped { :dropped } else { :held },
    look: if is_dropped { :missing } else { :held },
  }
}
