// A slip of the Shift key or the space bar shouldn't split one variety, or one block, into two.
import unicode
import ./plan { Cell, Spot }

// Gives each name the spelling that it had where it first came.
pub fn unify(edit cells: Map<Spot, Cell>) {
  var varieties = Map<Text, Text>(), blocks = Map<Text, Text>()
  for _, edit cell in cells {
    cell.variety = varieties.get_or_insert(key_of(cell.variety), cell.variety)
    if cell.block is some(block) { cell.block = blocks.get_or_insert(key_of(block), block) }
  }
}

fn key_of(name: Str) -> Text {
  var spaced = ""
  for c in name.chars {
    spaced.push_char(if c.is_space() { ' ' } else { c })
  }

  unicode.name_key(spaced.words().list().join(" "))
}
