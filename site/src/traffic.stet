// The record of where one storm's snow went. The map's colors, its arrows and Look come from this.
import ./destinations { Destination }
import ./layout { Choice, Layout }
import ./ledger { Ledger }
import ./piles { PileNumber }

// Some of one cell's snow, and where it went.
pub data Delivery { to: Destination, units: Int }

pub data Traffic {
  // For each of the layout's sources, its deliveries in the order that they were made.
  deliveries: List<List<Delivery>>,
  // For each pile, the inch of the storm in which it first had to turn snow away.
  overflow_inches: List<Int?>,
}

pub spec fn units_in(made: [Delivery]) -> Int { made.sum(delivery => delivery.units) }

pub spec fn units_to(made: [Delivery], to: Destination) -> Int {
  made.sum(delivery => if delivery.to == to { delivery.units } else { 0 })
}

// What all the cells together sent there.
pub spec fn Traffic.total_to(self, to: Destination) -> Int {
  @deliveries.sum(made => units_to(made, to))
}

// Each pile gained just what was delivered to it, and the trucks took just what was left to them.
pub spec fn Traffic.accounts_for(self, before: Ledger, after: Ledger) -> Bool {
  after.has_same_piles_as(before)
    and after.hauled == before.hauled + @total_to(:trucks)
    and every pile in 0..after.piles.size {
      after.piles[pile].load == before.piles[pile].load + @total_to(:pile(pile))
    }
}

// Where one inch of a cell's snow went. The first inch is 1.
pub spec fn destination_of(made: [Delivery], inch: Int) -> Destination {
  latest = made.last() else return :trucks
  earlier = made[..made.size - 1]
  if inch > units_in(earlier) { latest.to } else { destination_of(earlier, inch) }
}

// Every delivery has some snow in it, and goes to the trucks or to a pile that its own cell has a
// route to.
pub spec fn Traffic.keeps_to_routes(self, layout: Layout) -> Bool {
  @is_sized_for(layout) and every source, made in @deliveries {
    every delivery in made {
      delivery.units > 0
        and if delivery.to is :pile(pile) { layout.has_route(layout.sources[source].cell, pile) }
    }
  }
}

// Snow that's assigned to the trucks, as a salted street's is, never lands on a pile.
pub spec fn Traffic.piles_no_truck_snow(self, layout: Layout) -> Bool {
  @is_sized_for(layout) and every source, made in @deliveries {
    every delivery in made {
      if layout.is_for_trucks(layout.sources[source].cell) { delivery.to == :trucks }
    }
  }
}

// Whether this inch of a cell's snow went past one of its choices, to a later one or to the trucks.
pub spec fn Traffic.went_past(
  self,
  layout: Layout,
  pile: PileNumber,
  source: Int,
  inch: Int,
) -> Bool {
  0 <= source < min(@deliveries.size, layout.sources.size)
    and 1 <= inch <= units_in(@deliveries[source])
    and layout.prefers(layout.sources[source].cell, pile, destination_of(@deliveries[source], inch))
}

// Whether a pile took any snow once the plows had got to this inch of this cell.
pub spec fn Traffic.took_more(self, pile: PileNumber, source: Int, inch: Int) -> Bool {
  any other, made in @deliveries {
    any later in inch..=units_in(made) {
      (later > inch or other >= source) and destination_of(made, later) == :pile(pile)
    }
  }
}

// Snow goes past a pile only if that's full by then: it ends the storm full, without taking any
// more.
pub spec fn Traffic.passes_only_full_piles(self, layout: Layout, after: Ledger) -> Bool {
  every pile, stock in after.piles {
    every source, made in @deliveries {
      every inch in 1..=units_in(made) {
        if @went_past(layout, pile, source, inch) {
          stock.load == stock.capacity and not @took_more(pile, source, inch)
        }
      }
    }
  }
}

// A pile's overflow is the first inch in which any snow went past it, or none if no snow did.
pub spec fn Traffic.has_right_overflows(self, layout: Layout) -> Bool {
  every pile, noted in @overflow_inches {
    (if noted is some(first) {
      any source in 0..@deliveries.size { @went_past(layout, pile, source, first) }
    })
      and every source, made in @deliveries {
        every inch in 1..=units_in(made) {
          if @went_past(layout, pile, source, inch) { noted is some(first) and first <= inch }
        }
      }
  }
}

pub spec fn Traffic.keeps_the_rules(self, layout: Layout, after: Ledger) -> Bool {
  after.piles.size == layout.piles.size
    and @keeps_to_routes(layout)
    and @piles_no_truck_snow(layout)
    and @passes_only_full_piles(layout, after)
    and @has_right_overflows(layout)
}

// Nobody pays to haul a cell's snow if a pile in that cell's reach had room for it, unless they
// chose to.
pub proof fn hauling_is_a_last_resort(
  traffic: Traffic,
  layout: Layout,
  after: Ledger,
  source: Size,
  delivery: Size,
) {
  require traffic.keeps_the_rules(layout, after) and source < layout.sources.size
  require traffic.deliveries[source].get(delivery) is some(made) and made.to == :trucks
  require not layout.is_for_trucks(layout.sources[source].cell)
  claim every pile, stock in after.piles {
    if layout.has_route(layout.sources[source].cell, pile) { stock.load == stock.capacity }
  }

  made = traffic.deliveries[source]
  delivery_has_an_inch(made, delivery)
}

// An inch of snow goes to its assigned pile, if that's in reach, unless the pile is full by then.
pub proof fn assigned_pile_comes_first(
  traffic: Traffic,
  layout: Layout,
  after: Ledger,
  source: Size,
  pile: PileNumber,
) {
  require traffic.keeps_the_rules(layout, after) and source < layout.sources.size
  require layout.assignments.by_cell[layout.sources[source].cell] == :pile(pile)
  require layout.has_route(layout.sources[source].cell, pile)
  claim every inch in 1..=units_in(traffic.deliveries[source]) {
    destination_of(traffic.deliveries[source], inch) == :pile(pile)
      or (not after.piles[pile].has_room() and not traffic.took_more(pile, source, inch))
  }
}

proof fn delivery_has_an_inch(made: [Delivery], at: Size) {
  require at < made.size and every delivery in made { delivery.units > 0 }
  claim 0 <= units_in(made[..at]) < units_in(made)
  claim destination_of(made, units_in(made[..at]) + 1) == made[at].to

  if at < made.size - 1 { delivery_has_an_inch(made[..made.size - 1], at) }
}

pub spec fn Traffic.have_overflowed(self, choices: [Choice]) -> Bool {
  every choice in choices { @overflow_inches[choice.pile] is not none }
}

pub spec fn Traffic.is_sized_for(self, layout: Layout) -> Bool {
  @deliveries.size == layout.sources.size and @overflow_inches.size == layout.piles.size
}

// The plows have cleared this inch from the cells before `source`, and not yet from the rest.
pub spec fn Traffic.has_reached(self, source: Int, inch: Int) -> Bool {
  every i, made in @deliveries {
    units_in(made) == if i < source { inch } else { inch - 1 }
  }
}

pub spec fn Traffic.is_empty(self) -> Bool {
  (every made in @deliveries { made.is_empty() })
    and every inch in @overflow_inches { inch is none }
}

pub fn Traffic.new(layout: Layout) -> Traffic {
  claim result.is_sized_for(layout) and result.is_empty()

  Traffic {
    deliveries: List.filled(layout.sources.size, []),
    overflow_inches: List.filled(layout.piles.size, none),
  }
}

// The deliveries are as they were, with one more inch that went there.
pub spec fn adds_unit(before: [Delivery], after: [Delivery], to: Destination) -> Bool {
  units_in(after) == units_in(before) + 1
    and destination_of(after, units_in(after)) == to
    and (every inch in 1..=units_in(before) {
      destination_of(after, inch) == destination_of(before, inch)
    })
    and every delivery in after {
      delivery.units > 0
        and (delivery.to == to or any earlier in before { earlier.to == delivery.to })
    }
}

pub fn Traffic.note_delivery(edit self, source: Size, to: Destination) {
  proved require source < @deliveries.size
  proved require every delivery in @deliveries[source] { delivery.units > 0 }
  claim @overflow_inches == old @overflow_inches and @deliveries.size == old @deliveries.size
  claim every other, made in @deliveries { other == source or made == (old @deliveries)[other] }
  claim adds_unit(old @deliveries[source], @deliveries[source], to)
  claim every place: Destination {
    @total_to(place) == (old self).total_to(place) + (if place == to { 1 } else { 0 })
  }

  edit made = @deliveries[source]
  if edit made.last() is some(latest) and latest.to.is_same_as(to) {
    latest.units += 1
  } else {
    made.push(Delivery { to, units: 1 })
  }
}

pub fn Traffic.note_overflow(edit self, pile: PileNumber, inch: Int) {
  if @overflow_inches[pile] is none { @overflow_inches[pile] = inch }
}
