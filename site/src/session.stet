// The open trial, which the browser keeps, and the changes that can be made to it.
import storage
import extra/undo
import widgets/toasts
import ./rules/harvest { Harvest }
import ./rules/log
import ./rules/plan { Spot }
import ./rules/repairs { Repair }
import ./rules/wording
import ./rules/route { Driving }
import ./rules/sample
import ./rules/trial { Trial }

// An Undo from before another tab's change would erase that tab's work.
live saved =
  storage.slot("trial", sample.trial(), area: :unsent, on.outside_change: @history.clear())

var history = undo.History<Trial>.new(max_steps: 200)

pub live trial = @saved.value
pub live is_unreadable = @saved.is_unreadable
pub live can_undo = @history.can_undo()
pub live can_redo = @history.can_redo()

// It's none only if the saved plan or log has been damaged.
pub live harvest: Harvest? = @trial.harvest() catch _ { none }
pub live notes: List<Text> = (log.read_saved(@trial.log_text).notes) catch _ { [] }

pub var chosen: Spot? = none

pub fn choose(spot: Spot?) { @chosen = spot }

// Makes all of the repairs, or none.
pub fn make(repairs: [Repair]) {
  var changed = copy @trial
  for repair in repairs {
    changed.repairs.add(repair) catch clash {
      plan = @harvest?.plan else return
      toasts.show("{wording.repair(clash.earlier, plan)}. Remove that first.", kind: :warning)
      return
    }
  }

  save(changed)
}

pub fn take_back(repair: Repair) {
  var changed = copy @trial
  changed.repairs.remove(repair)
  save(changed)
}

pub fn drive(driving: Driving) { save(Trial { ..@trial, driving }) }

pub fn open(other: Trial) {
  save(other)
  @chosen = none
}

// Makes one step for Undo.
fn save(changed: Trial) {
  if changed == @trial { return }
  @history.record(@trial)
  @saved.set(changed)
}

pub fn step_back() {
  var earlier = copy @trial
  if @history.undo(edit earlier) { @saved.set(earlier) }
}

pub fn step_forward() {
  var later = copy @trial
  if @history.redo(edit later) { @saved.set(later) }
}
