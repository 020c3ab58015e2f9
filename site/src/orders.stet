// What the contractor is told about each pile.
import fields
import ./equipment { units_per_yard }
import ./forecast { Forecast }
import ./layout { Layout }
import ./piles { PileNumber }
import ./wording

pub data Order {
  pile: PileNumber,
  letter: Text,
  pavement: Text,
  holds: Text,
  outlook: Text,
  when_full: Text,
}

pub Order is fields.Fields

pub fn for_piles(forecast: Forecast) -> List<Order> {
  List.filled_by(forecast.layout.piles.size, pile => Order {
    pile,
    letter: piles.letter(pile),
    pavement: wording.square_feet(forecast.layout.cells_served_by(:pile(pile))),
    holds: "{(forecast.totals().piles[pile].capacity / units_per_yard).with_commas()} yd³",
    outlook: wording.pile_fate(forecast, pile),
    when_full: when_full(forecast.layout, pile),
  })
}

// Where this pile's pavement turns next. Its cells may not all have the same second choice.
fn when_full(layout: Layout, pile: PileNumber) -> Text {
  served = layout.sources.filter(source => source.first_destination() == :pile(pile))
  second_choices = served.filter_map(source => source.choices.get(1)?.pile)
  others = wording.letters(Set.of(second_choices).keys().sorted())
  if served.is_empty() {
    "—"
  } else if second_choices.is_empty() {
    "Haul"
  } else if second_choices.size < served.size {
    "Use {others}, and haul what’s too far"
  } else {
    "Use {others}"
  }
}
