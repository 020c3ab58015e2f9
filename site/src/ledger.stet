// The account of a winter's snow. A unit is what one inch of snowfall leaves on one cell.
import ./destinations { Destination }
import ./grid { Cell }
import ./layout { Choice, Layout }

pub type Percent = Int where 1 <= it <= 100, "Enter a whole percentage from 1 to 100."

pub data Stock { capacity: Int, load: Int }

pub fn Stock.has_room(self) -> Bool { @load < @capacity }

// Rounded down, so that only a full pile is at 100.
pub fn Stock.percent_full(self) -> Int { @load * 100 / @capacity }

// Other files can't write these fields, so the functions here are all that have to keep the rules.
pub type Ledger {
  pub readonly piles: List<Stock>,
  pub readonly cleared: Int = 0,
  pub readonly melted: Int = 0,
  pub readonly hauled: Int = 0,
}
  // A pile never exceeds its capacity.
  claim every pile in @piles { 0 <= pile.load <= pile.capacity }
  // All snow cleared equals what is piled, melted and hauled away.
  claim @cleared == @piles.sum(pile => pile.load) + @melted + @hauled
  claim @melted >= 0 and @hauled >= 0

pub fn Ledger.new(capacities: [Int]) -> Ledger {
  proved require every capacity in capacities { capacity >= 0 }
  claim result.has_capacities(capacities) and result.cleared == 0 and result.hauled == 0

  Ledger { piles: capacities.map(capacity => Stock { capacity, load: 0 }) }
}

pub spec fn Ledger.has_capacities(self, capacities: [Int]) -> Bool {
  @piles.size == capacities.size
    and every i in 0..@piles.size { @piles[i].capacity == capacities[i] }
}

pub spec fn Ledger.has_same_piles_as(self, other: Ledger) -> Bool {
  @piles.size == other.piles.size
    and every i in 0..@piles.size { @piles[i].capacity == other.piles[i].capacity }
}

pub spec fn Ledger.are_full(self, choices: [Choice]) -> Bool {
  every choice in choices { @piles[choice.pile].load == @piles[choice.pile].capacity }
}

// Whether a cell's next unit should go here: to the first of its choices that has room, or if
// there's none, to the trucks.
pub spec fn Ledger.is_next_for(self, cell: Cell, destination: Destination, layout: Layout) -> Bool {
  (if destination is :pile(pile) {
    layout.has_route(cell, pile) and not layout.is_for_trucks(cell)
  })
    and every pile, stock in @piles {
      if destination == :pile(pile) {
        stock.load < stock.capacity
      } else if layout.prefers(cell, pile, destination) {
        stock.load == stock.capacity
      }
    }
}

pub fn Ledger.piled(self) -> Int {
  claim result + @melted + @hauled == @cleared

  @piles.sum(pile => pile.load)
}

// The first of the choices from this one on that has room, or the trucks if they're all full.
pub fn Ledger.next_destination(self, choices: [Choice], from: Size = 0) -> Destination {
  for i in from..choices.size {
    if @piles[choices[i].pile].has_room() { return :pile(choices[i].pile) }
  }

  :trucks
}

// Puts one unit on the first of the choices from this one on that has room, and returns where it
// went. If they're all full, the unit is hauled away. This runs for every unit of the winter, and
// it's slower if the caller slices the choices.
pub fn Ledger.clear_unit(edit self, choices: [Choice], from: Size = 0) -> Destination {
  proved require from <= choices.size and every choice in choices { choice.pile < @piles.size }
  claim match choices[from..].first_where(choice => (old @piles)[choice.pile].has_room()) {
    some(first) => result == :pile(first.pile)
    none => result == :trucks
  }

  claim @cleared == old @cleared + 1 and @melted == old @melted and @has_same_piles_as(old self)
  claim every i in 0..@piles.size {
    @piles[i].load == (old @piles)[i].load + (if result == :pile(i) { 1 } else { 0 })
  }

  claim @hauled == old @hauled + (if result == :trucks { 1 } else { 0 })

  // Nobody pays to haul snow that a pile in reach had room for.
  claim @hauled == old @hauled or @are_full(choices[from..])

  destination = @next_destination(choices, from: from)
  if destination is :pile(pile) { @piles[pile].load += 1 } else { @hauled += 1 }
  @cleared += 1
  destination
}

// Each pile loses its share, rounded down so that a thaw never promises room that isn't there.
pub spec fn Ledger.is_thaw_of(self, before: Ledger, percent: Percent) -> Bool {
  @cleared == before.cleared
    and @hauled == before.hauled
    and @has_same_piles_as(before)
    and every i, pile in before.piles { @piles[i].load == pile.load - pile.load * percent / 100 }
}

pub fn Ledger.thaw(edit self, percent: Percent) {
  claim @is_thaw_of(old self, percent)

  for i in 0..@piles.size {
    loss = @piles[i].load * percent / 100
    @piles[i].load -= loss
    @melted += loss
  }
}
