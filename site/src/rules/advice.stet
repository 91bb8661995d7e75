// Puts a slip, and what might mend it, into words.
import ./harvest { Harvest, grain_of }
import ./layout { Stretch, Load }
import ./plan { Plan, Spot }
import ./slips { Clue, Slip }
import ./wording

pub fn headline(stretch: Stretch) -> Text {
  count = stretch.surplus().abs().with_noun("weighing", "weighings")
  if stretch.surplus() > 0 { return "{count} too many" }
  if stretch.surplus() < 0 { "{count} too few" } else { "Grain in an alley" }
}

pub fn extent(stretch: Stretch, plan: Plan) -> Text {
  from = if stretch.pin_before is some(spot) { plan.title_at(spot) } else { "the start" }
  to = if stretch.pin_after is some(spot) { plan.title_at(spot) } else { "the end" }
  weighings = stretch.loads.size.with_noun("weighing", "weighings")
  "Between {from} and {to}: {weighings} for {stretch.spots.size.with_noun("stop", "stops")}."
}

pub fn explanation(slip: Slip, harvest: Harvest) -> Text {
  match slip.clue {
    some(:split(first, second)) => "{with_weight(first, harvest)} and {with_weight(second, harvest)} look like one plot, weighed in two parts."
    some(:repeat(first, second)) =>
      "{wording.numbers(second)} repeats {wording.numbers(first)} exactly, in weight and moisture."
    some(:merged(load, first, second)) => "{with_weight(load, harvest)} is heavy enough to be {harvest.plan.title_at(first)} and {harvest.plan.title_at(second)} together."
    some(:fence(_)) | none => where_to_look(slip.suspects, harvest.plan)
  }
}

fn with_weight(load: Load, harvest: Harvest) -> Text {
  weight = grain_of(load, harvest.weighings)?.weight else return wording.numbers(load)
  "{wording.numbers(load)} ({wording.weight(weight, harvest.settings.units)})"
}

fn where_to_look(suspects: [Spot], plan: Plan) -> Text {
  first = suspects.first() else return "Look at the weighings next to the pin, or the route's end."
  if suspects.size == 1 {
    return "Look at {plan.title_at(first)}, and check the driver's notes."
  }

  last = suspects[suspects.size - 1]
  "Look at the {suspects.size} stops from {plan.title_at(first)} to {plan.title_at(last)}. The weights don't say just where, so check the driver's notes."
}

pub fn remedy(clue: Clue) -> Text {
  match clue {
    :split(_, _) => "Join them"
    :repeat(_, _) => "Drop the repeat"
    :merged(_, _, _) => "Leave both out"
    :fence(pins) => if pins.size == 1 {
      "Pin the alley beside it"
    } else {
      "Pin the alleys round it"
    }
  }
}
