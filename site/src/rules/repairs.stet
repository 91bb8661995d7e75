// What the agronomist has said about the harvest. A weighing is known by its position in the log.
import json { Json }
import ./plan { Spot }

pub type Repair =
  | pin(spot: Spot, weighing: Size)  // This spot is known to have this weighing.
  | skip(spot: Spot)                 // The combine recorded nothing here.
  | join(weighing: Size)             // This is the rest of the grain from the weighing before it.
  | drop(weighing: Size)             // This is a repeat or a test, and belongs nowhere.
  | leave_out(spot: Spot)            // This plot was weighed, but its yield can't be trusted.

pub Repair is Json

// Whether two repairs can't both be true.
pub fn clash(a: Repair, b: Repair) -> Bool { a == b or rules_out(a, b) or rules_out(b, a) }

fn rules_out(a: Repair, b: Repair) -> Bool {
  match (a, b) {
    (:pin(spot, weighing), :pin(other_spot, other)) => spot == other_spot or weighing == other
    (:pin(spot, _), :skip(skipped)) => spot == skipped
    (:pin(_, weighing), :join(other) | :drop(other)) => weighing == other
    (:join(joined), :drop(dropped)) => dropped == joined or dropped == joined - 1
    else => false
  }
}

pub data Clash { earlier: Repair }

// In the order in which they were made.
pub type Repairs { pub readonly all: List<Repair> = [] }
  // allow(slow-guard): Each repair is made by hand, so there are few.
  claim every a in @all {
    every b in @all { a == b or not clash(a, b) }
  }

pub Repairs is Json

pub fn Repairs.new() -> Repairs { Repairs {} }

// A new repair never overrides an earlier one, so a pin stays until it's removed by name.
pub fn Repairs.add(edit self, repair: Repair) {
  claim fails == any earlier in old @all { clash(earlier, repair) }
  claim if fails { @all == old @all } else { @all == old @all + [repair] }

  if @clash_with(repair) is some(earlier) { fail Clash { earlier } }
  @all.push(repair)
}

pub fn Repairs.remove(edit self, repair: Repair) {
  claim @all == (old @all).filter(other => other != repair)

  @all.retain(other => other != repair)
}

pub fn Repairs.clash_with(self, repair: Repair) -> Repair? {
  @all.first_where(earlier => clash(earlier, repair))
}

pub fn Repairs.has(self, repair: Repair) -> Bool { @all.has(repair) }

pub fn Repairs.pin_at(self, spot: Spot) -> Size? {
  claim every weighing: Size { @has(:pin(spot, weighing)) == (result == weighing) }

  for repair in @all {
    if repair is :pin(pinned, weighing) and pinned == spot { return weighing }
  }

  none
}
