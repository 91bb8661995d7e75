// Reads a trial's own text, which an earlier version of the page may have saved. Its repairs name
// the plots and the weighings that the text gave then, so until it's edited:
// - It isn't refused for a fault, since there may have been no rule against that.
// - It's read without any later rule that its flags don't turn on.
//
// Every rule that's kept just for such trials is here. plan_text.stet and log.stet have today's.
import ./grain { Units }
import ./log { HarvestLog }
import ./plan { Plan }
import ./plan_columns { Columns, id_and_unit_words, id_words }
import ./plan_faults
import ./plan_text
import ./sheet { Row, Unreadable }
import ./sizes { SizeColumn }
import ./trial { Trial }

pub fn read_plan(trial: Trial) -> Plan {
  (text, units) = (trial.plan_text, trial.settings.units)

  // A table under a title was once laid out as a map.
  pasted = if trial.passes_over_title { plan_text.sheet_of(text) } else { sheet.read(text) }
  if not plan_text.is_table(pasted) { return plan_text.from_map(pasted.rows) }

  (headings, rows) = (pasted.rows[0], pasted.body())
  headed = if trial.prefers_plain_headings {
    plan_columns.choose(headings, units)
  } else {
    first_that_fit(headings, units) else fail Unreadable { message: "A heading is missing." }
  }

  columns = Columns {
    ..headed,
    // If its blocks would be refused, it's one block.
    block: if plan_faults.in_blocks(pasted, rows, headed) is none { headed.block } else { none },
    sizes: headed.sizes.filter(size => outranks_rivals(size, headed.sizes, headings)),
  }

  plan_text.from_table(headings, rows, columns, units)
}

pub fn read_list(trial: Trial) -> HarvestLog {
  text = trial.log_text

  // A note that's quoted, or in a later column, was once counted as a weighing.
  log.from_sheet(if trial.finds_notes_in_cells { log.sheet_of(text) } else { sheet.read(text) })
}

// A column once went to the first heading that had its name, even "Row (ft)" or "Variety No".
fn first_that_fit(headings: Row, units: Units) -> Columns? {
  has_range = first_named(headings, ["range"]) is not none
  Columns {
    range: try first_named(headings, plan_columns.range_names),
    column: try first_named(headings, plan_columns.column_names(has_range)),
    variety: try first_named(headings, plan_columns.variety_names),
    name: headings.columns_named(plan_columns.plot_names, id_words).first(),
    block: headings.columns_named(plan_columns.block_names, id_words).first(),
    sizes: sizes.columns_in(headings, units),
  }
}

// Of several columns for one size, the trial was laid out with the one that's headed plainly.
fn outranks_rivals(size: SizeColumn, all: [SizeColumn], headings: Row) -> Bool {
  all.count(other => other.dimension == size.dimension) == 1
    or size.index == first_named(headings, [size.dimension.name, "plot {size.dimension.name}"])
}

fn first_named(headings: Row, names: [Text]) -> Int? {
  headings.columns_named(names, id_and_unit_words).first()
}

// Sets the flags of a trial whose text the form has just accepted. Each is on only where its rule
// makes a difference, so that laying a sound trial again doesn't change it.
pub fn under_todays_rules(trial: Trial) -> Trial {
  Trial {
    ..trial,
    passes_over_title: plan_text.title_lines(trial.plan_text) > 0,
    finds_notes_in_cells: sheet.has_notes_in_cells(trial.log_text),
    prefers_plain_headings: has_lookalike_headings(trial.plan_text, trial.settings.units),
  }
}

fn has_lookalike_headings(text: Str, units: Units) -> Bool {
  {
    headings = plan_text.sheet_of(text).rows.first() else return false
    first_that_fit(headings, units) != plan_columns.choose(headings, units)
  } catch _ {
    false
  }
}

// What today's rules make of a trial's text, if that isn't what it opened with.
pub type Mismatch = refused | read_another_way

pub fn plan_mismatch(text: Str, units: Units, as_opened: Plan) -> Mismatch? {
  today = plan_text.read(text, units) catch _ { return :refused }
  if today.plan == as_opened { none } else { :read_another_way }
}

pub fn list_mismatch(text: Str, units: Units, as_opened: HarvestLog) -> Mismatch? {
  today = log.read(text, units) catch _ { return :refused }
  if today == as_opened { none } else { :read_another_way }
}
