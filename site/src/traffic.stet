// The record of where one storm's snow went. The map's colors, its arrows and Look come from this.
import ./layout { Layout }
import ./ledger { Ledger }

// Some of one cell's snow, and the pile that took it, or none if it was hauled.
pub data Delivery { pile: Size?, units: Int }

pub data Traffic {
  // For each of the layout's sources, its deliveries in the order that they were made.
  deliveries: List<List<Delivery>>,
  // For each pile, the inch of the storm in which it first had to turn snow away.
  overflow_inches: List<Int?>,
}

pub spec fn units_in(made: [Delivery]) -> Int { made.sum(delivery => delivery.units) }

pub spec fn units_to(made: [Delivery], pile: Size?) -> Int {
  made.sum(delivery => if delivery.pile == pile { delivery.units } else { 0 })
}

// What all the cells together sent to a pile, or for none, to the trucks.
pub spec fn Traffic.total_to(self, pile: Size?) -> Int {
  @deliveries.sum(made => units_to(made, pile))
}

// Each pile gained just what was delivered to it, and the trucks took just what was left to them.
pub spec fn Traffic.accounts_for(self, before: Ledger, after: Ledger) -> Bool {
  after.has_same_piles_as(before)
    and after.hauled == before.hauled + @total_to(none)
    and every pile in 0..after.piles.size {
      after.piles[pile].load == before.piles[pile].load + @total_to(pile)
    }
}

pub spec fn Traffic.is_sized_for(self, layout: Layout) -> Bool {
  @deliveries.size == layout.sources.size and @overflow_inches.size == layout.piles.size
}

pub spec fn Traffic.is_empty(self) -> Bool {
  (every made in @deliveries { made.is_empty() })
    and every inch in @overflow_inches { inch is none }
}

pub fn Traffic.new(layout: Layout) -> Traffic {
  claim result.is_sized_for(layout) and result.is_empty()

  Traffic {
    deliveries: List.filled(layout.sources.size, []),
    overflow_inches: List.filled(layout.piles.size, none),
  }
}

pub fn Traffic.note_delivery(edit self, source: Size, pile: Size?) {
  proved require source < @deliveries.size
  claim @overflow_inches == old @overflow_inches and @deliveries.size == old @deliveries.size
  claim every other, made in @deliveries { other == source or made == (old @deliveries)[other] }
  claim units_in(@deliveries[source]) == units_in(old @deliveries[source]) + 1
  claim every place: Size? {
    @total_to(place) == (old self).total_to(place) + (if place == pile { 1 } else { 0 })
  }

  edit made = @deliveries[source]
  if edit made.last() is some(latest) and latest.pile == pile {
    latest.units += 1
  } else {
    made.push(Delivery { pile, units: 1 })
  }
}

pub fn Traffic.note_overflow(edit self, pile: Size, inch: Int) {
  if @overflow_inches[pile] is none { @overflow_inches[pile] = inch }
}
