// The open trial, which the browser keeps, and the changes that can be made to it.
import browser
import json
import storage
import extra/undo
import widgets/toasts
import ./rules/earlier_trials
import ./rules/harvest { Harvest }
import ./rules/log { HarvestLog }
import ./rules/plan { Spot }
import ./rules/repairs { Repair }
import ./rules/wording
import ./rules/route { Driving }
import ./rules/sample
import ./rules/student { Level }
import ./rules/trial { Trial }

// An Undo from before another tab's change would erase that tab's work.
live saved =
  storage.slot("trial", sample.trial(), area: :unsent, on.outside_change: @history.clear())

// Each trial that's opened gets a number, which it keeps through its changes and through Undo.
data Version { trial: Trial, number: Int }

var history = undo.History<Version>.new(max_steps: 200)
var number = 0
var last_number = 0

// What each trial was when it was last saved to a file or opened from one, by its number.
var in_files = Map<Int, Trial>()

pub live trial = @saved.value
pub live is_unreadable = @saved.is_unreadable
pub live can_undo = @history.can_undo()
pub live can_redo = @history.can_redo()

// These are none only if the saved plan or log has been damaged.
pub live harvest: Harvest? = @trial.harvest() catch _ { none }
pub live list: HarvestLog? = earlier_trials.read_list(@trial) catch _ { none }
pub live notes: List<Text> = @list?.notes else []

pub var chosen: Spot? = none

pub fn choose(spot: Spot?) { @chosen = spot }

// Makes all of the repairs, or none.
pub fn make(repairs: [Repair]) {
  var changed = copy @trial
  for repair in repairs {
    changed.repairs.add(repair) catch clash {
      plan = @harvest?.plan else return
      toasts.show("{wording.repair(clash.earlier, plan)}. Remove that first.", kind: :warning)
      return
    }
  }

  save(changed)
}

pub fn take_back(repair: Repair) {
  var changed = copy @trial
  changed.repairs.remove(repair)
  save(changed)
}

pub fn drive(driving: Driving) { save(Trial { ..@trial, driving }) }

pub fn set_level(level: Level) { save(Trial { ..@trial, level }) }

pub fn set_filling(fills_moistures: Bool) { save(Trial { ..@trial, fills_moistures }) }

// This is for an edit of the open trial's data. Another trial has to come by `open`.
pub fn revise(edited: Trial) {
  save(edited)
  @chosen = none
}

pub fn save_file() {
  Files.download(File([json.encode(@trial)], "{@trial.name} trial.json".trim()))
  @in_files[@number] = @trial
}

// Returns false if she'd rather keep the trial that's open.
pub fn open(other: Trial, is_from_file: Bool = false) -> Bool {
  // Unsaved work is replaced only if she lets it go, or once it's been saved to a file.
  claim before put_in_place(_) {
    has_unsaved_work returned false
      or ask returned :discard
      or (ask returned :save and save_file called)
  }

  if has_unsaved_work() {
    match await ask() {
      :save => save_file()
      :discard => {}
      :cancel => return false
    }
  }

  put_in_place(other)
  if is_from_file { @in_files[@number] = other }
  true
}

fn has_unsaved_work() -> Bool {
  @in_files.get(@number) != @trial and @trial != sample.trial()
}

fn put_in_place(other: Trial) {
  revise(other)
  @last_number += 1
  @number = @last_number
}

pub type Answer = save | discard | cancel

pub var is_asking = false
var given = Answer.cancel

fn ask() -> Answer {
  // A file that was slow to read mustn't share the answer that's meant for another trial.
  if @is_asking { return :cancel }
  @is_asking = true
  await until not @is_asking
  @given
}

pub fn answer(choice: Answer) {
  @given = choice
  @is_asking = false
}

// Makes one step for Undo.
fn save(changed: Trial) {
  if changed == @trial { return }
  @history.record(version())
  @saved.set(changed)
}

pub fn step_back() {
  var earlier = version()
  if @history.undo(edit earlier) { restore(earlier) }
}

pub fn step_forward() {
  var later = version()
  if @history.redo(edit later) { restore(later) }
}

fn version() -> Version { Version { trial: @trial, number: @number } }

fn restore(other: Version) {
  @saved.set(other.trial)
  @number = other.number
}
