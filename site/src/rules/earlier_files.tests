// What earlier versions of the page saved. These stand for real files, so don't build them from a
// Trial. A test gives what goes in place of PLAN, LIST and REPAIR.
import json
import ./fixtures { pasted }

// It has only fields that the page's first version had.
pub const first_version = `{"plan_text":"PLAN","log_text":"LIST","repairs":{"all":[REPAIR]}}`

// With its plan, this is `with_block_held`.
pub const before_blocks = `{"name":"Blocks","plan_text":"PLAN","log_text":"10.6 15.5\n10 15.5\n8 15.5\n11.2 15.5\n11 15.5\n9.6 15.5\n14.5 15.5\n13.5 15.5\n12.4 15.5\n12 15.5","settings":{"units":"metric","length":10.00,"width":1.00,"standard_moisture":15.50,"least_weight":1.00},"driving":{"corner":"bottom_left","heading":"along_columns","pattern":"serpentine"},"repairs":{"all":[{"pin":[{"range":1,"column":6},5]}]},"has_title":false}`

pub const before_filling = `{"name":"Older","plan_text":"A A A","log_text":"10 20\n9 30\n8 NA","settings":{"units":"metric","length":10.00,"width":1.00,"standard_moisture":15.50,"least_weight":1.00},"driving":{"corner":"bottom_left","heading":"along_columns","pattern":"serpentine"},"repairs":{"all":[{"pin":[{"range":1,"column":2},1]}]},"has_title":false,"level":"ten_percent"}`

// From before a note could be in a cell, and before a heading with a unit gave way.
pub const before_note_and_heading_rules = `{"name":"Older","plan_text":"PLAN","log_text":"LIST","settings":{"units":"us","length":17.50,"width":5.00,"standard_moisture":15.50,"least_weight":1.00},"driving":{"corner":"bottom_left","heading":"along_columns","pattern":"serpentine"},"repairs":{"all":[REPAIR]},"has_title":false,"level":"five_percent","fills_moistures":true}`

// What the form saves today, for a plan and a list that each earlier rule would read another way.
pub const with_every_rule = `{"name":"","plan_text":"PLAN","log_text":"LIST","settings":{"units":"us","length":17.50,"width":5.00,"standard_moisture":15.50,"least_weight":1.00},"driving":{"corner":"bottom_left","heading":"along_columns","pattern":"serpentine"},"repairs":{"all":[REPAIR]},"has_title":true,"level":"five_percent","fills_moistures":false,"has_notes_in_cells":true,"has_lookalike_headings":true}`

pub fn filled_in(saved: Str, plan: Str, list: Str, repair: Str) -> Text {
  saved
    .replace(`"PLAN"`, json.quote(pasted(plan)))
    .replace(`"LIST"`, json.quote(pasted(list)))
    .replace("REPAIR", repair)
}
