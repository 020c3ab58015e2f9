// Puts a forecast into sentences.
import ./brush { Tool }
import ./equipment { Equipment }
import ./forecast { Forecast, Overflow }
import ./grid
import ./piles { PileNumber }

// As in "A", "A and B" or "A, B and C".
pub fn letters(numbers: [PileNumber]) -> Text {
  names = numbers.map(pile => piles.letter(pile))
  if names.size <= 1 { return names.join("") }
  "{names[..names.size - 1].join(", ")} and {names[names.size - 1]}"
}

// A headline cuts a long list short, since the gauges under it tell the rest.
fn few_letters(numbers: [PileNumber]) -> Text {
  if numbers.size <= 5 { return letters(numbers) }
  "{numbers[..4].map(pile => piles.letter(pile)).join(", ")} and {numbers.size - 4} more"
}

fn moment(forecast: Forecast, overflow: Overflow) -> Text {
  "inch {overflow.inch} of “{forecast.plan.stage_name(overflow.stage)}”"
}

pub data Verdict { headline: Text, detail: Text, is_good: Bool = false }

pub fn verdict(forecast: Forecast) -> Verdict {
  if forecast.first_overflow() is some((overflow, first)) {
    subject = if first.size == 1 {
      "Pile {letters(first)} overflows"
    } else {
      "Piles {few_letters(first)} overflow"
    }

    Verdict { headline: "{subject} first", detail: "That happens at {moment(forecast, overflow)}." }
  } else if forecast.layout.sources.is_empty() {
    Verdict {
      headline: "Nothing to plow yet",
      detail: "Choose Pavement, and paint your streets and driveways.",
    }
  } else if forecast.layout.sources.all(source => forecast.layout.is_for_trucks(source.cell)) {
    Verdict { headline: "No pile overflows", detail: "All the pavement is assigned to the trucks." }
  } else if forecast.layout.cells_served_by(:trucks) == forecast.layout.sources.size {
    feet = forecast.plan.equipment.setback_feet()
    near = if feet == 0 { "beside" } else { "within {feet} ft of" }
    Verdict {
      headline: "The snow has nowhere to go",
      detail: "Choose Pile lawn, and paint some {near} the pavement.",
    }
  } else if forecast.inches() == 0 {
    Verdict { headline: "No storms yet", detail: "Add a storm to the winter below." }
  } else {
    Verdict {
      headline: "No pile overflows",
      detail: "Every pile lasts the whole winter.",
      is_good: forecast.truckloads() == 0,
    }
  }
}

pub fn effect(truckloads_added: Int) -> Text {
  if truckloads_added == 0 { return "These totals are for the whole winter." }
  verb = if truckloads_added < 0 { "saves" } else { "adds" }
  "Your last change {verb} {truckloads_added.abs().with_noun("truckload", "truckloads")}."
}

pub fn pile_fate(forecast: Forecast, pile: PileNumber) -> Text {
  if forecast.overflow_of(pile) is some(overflow) {
    "Overflows at {moment(forecast, overflow)}"
  } else if forecast.layout.can_reach(pile) {
    "Lasts the winter"
  } else if forecast.plan.equipment.curb_feet == 0 {
    "Touches no pavement"
  } else {
    "No pavement in reach"
  }
}

pub fn hint(tool: Tool, equipment: Equipment) -> Text {
  match (tool, equipment.setback_feet()) {
    (:pile_lawn, 0) => "{tool.hint} It has to touch the pavement."
    (:pile_lawn, feet) => "{tool.hint} It can be up to {feet} ft past the curb."
    else => tool.hint
  }
}

// What the contractor is told about the way to each pile.
pub fn directions(equipment: Equipment) -> Text {
  (or_curb, rule) = if equipment.curb_feet == 0 {
    ("", "Stay on the pavement")
  } else {
    (" or goes past the curb", "Leave the pavement only for the last {equipment.curb_feet} ft")
  }

  "Follow the arrows to the pile of the same color. Where a line of that color crosses other pavement{or_curb}, follow the line. {rule}, and push no more than {equipment.push_feet} ft."
}

pub fn square_feet(cells: Int) -> Text {
  "{(cells * grid.cell_feet * grid.cell_feet).with_commas()} sq ft"
}

pub fn dropped(cells: Int) -> Text {
  "Assignments were dropped for {square_feet(cells)} of pavement whose pile is gone. Undo brings them back."
}

// What someone may not have meant to paint.
pub fn warnings(forecast: Forecast) -> List<Text> {
  var found = List<Text>()
  stranded = forecast.layout.stranded_cells()
  if stranded > 0 {
    reach = forecast.plan.equipment.push_feet
    found.push(
      "{square_feet(stranded)} of pavement has no pile within a {reach} ft push, so its snow is always hauled."
    )
  }

  too_far = forecast.layout.sources.count(it => forecast.layout.is_assigned_out_of_reach(it))
  if too_far > 0 {
    found.push("{square_feet(too_far)} of pavement is assigned to a pile out of reach.")
  }

  map = forecast.layout.map
  blocked = map.keep_clear_cells().count(cell => map.squares[cell].ground == :pile_lawn)
  if blocked > 0 {
    found.push("{square_feet(blocked)} of pile lawn stays empty for a hydrant or a corner.")
  }

  found
}
