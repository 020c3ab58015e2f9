// Plays a winter out on a layout, one storm or thaw at a time.
import ./equipment { Equipment, units_per_foot, units_per_yard }
import ./layout { Layout, Source }
import ./ledger { Ledger }
import ./traffic { Traffic, units_in }
import ./weather { Inches, Weather }

// One storm or thaw, and the ledger on each side of it.
pub data Stage { before: Ledger, after: Ledger, traffic: Traffic, truckloads: Int }

pub fn Stage.cleared(self) -> Int { @after.cleared - @before.cleared }

pub fn Stage.melted(self) -> Int { @after.melted - @before.melted }

pub fn Stage.hauled(self) -> Int { @after.hauled - @before.hauled }

pub spec fn Stage.fits(self, layout: Layout, equipment: Equipment) -> Bool {
  @after.piles.size == layout.piles.size and every i in 0..layout.piles.size {
    @after.piles[i].load <= @after.piles[i].capacity
      and @after.piles[i].capacity
        == layout.piles[i].cells.size * equipment.pile_feet * units_per_foot
  }
}

// The trucks can hold what this stage hauled, and one fewer couldn't.
pub spec fn Stage.has_just_enough_trucks(self, equipment: Equipment) -> Bool {
  truck = equipment.truck_yards * units_per_yard
  (@truckloads - 1) * truck < @after.hauled - @before.hauled <= @truckloads * truck
}

// No snow has fallen yet.
pub spec fn Stage.is_bare(self) -> Bool {
  @before == @after and @after.cleared == 0 and @traffic.is_empty()
}

// What a storm or a thaw does to the ledger.
pub spec fn Stage.follows(self, weather: Weather) -> Bool {
  match weather {
    :storm(inches) => (every made in @traffic.deliveries { units_in(made) == inches })
      and @traffic.accounts_for(@before, @after)
      and @after.cleared == @before.cleared + @traffic.deliveries.size * inches
      and @after.melted == @before.melted
    :thaw(percent) => @traffic.is_empty() and @after.is_thaw_of(@before, percent)
  }
}

// Stage 0 is the bare ground before the winter, and stage n follows its nth storm or thaw.
pub fn play(layout: Layout, winter: [Weather], equipment: Equipment) -> List<Stage> {
  claim result.size == winter.size + 1
  claim result[0].is_bare() and every n, weather in winter { result[n + 1].follows(weather) }
  claim every stage in result { stage.fits(layout, equipment) }
  claim every stage in result { stage.traffic.keeps_the_rules(layout, stage.after) }

  // Every inch that has fallen on the pavement has been cleared.
  claim every n in 0..result.size {
    result[n].after.cleared == layout.sources.size * winter[..n].sum(weather => weather.inches())
  }

  // Trucks don't wait for the next storm, so each storm's last load counts even if it isn't full.
  claim every stage in result { stage.truckloads == equipment.truckloads_for(stage.hauled()) }
  claim every stage in result { stage.has_just_enough_trucks(equipment) }
  claim every n in 1..result.size { result[n].before == result[n - 1].after }

  // The association never orders too few trucks for the winter's hauling.
  claim result.sum(stage => stage.truckloads) * equipment.truck_units()
    >= result[winter.size].after.hauled

  var stages: List<Stage> = [bare_ground(layout, equipment)]
  for done, weather in winter {
    invariant stages.size == done + 1
    invariant stages.sum(stage => stage.truckloads) * equipment.truck_units()
      >= stages[done].after.hauled

    stages.push(next_stage(stages[done].after, layout, weather, equipment))
  }

  stages
}

fn bare_ground(layout: Layout, equipment: Equipment) -> Stage {
  empty = Ledger(layout.piles.map(pile => equipment.capacity_of(pile.cells.size)))
  Stage { before: empty, after: empty, traffic: Traffic(layout), truckloads: 0 }
}

fn next_stage(before: Ledger, layout: Layout, weather: Weather, equipment: Equipment) -> Stage {
  proved require before.piles.size == layout.piles.size
  claim result.before == before and result.after.has_same_piles_as(before)
  claim result.cleared() == layout.sources.size * weather.inches()
  claim result.follows(weather) and result.traffic.keeps_the_rules(layout, result.after)
  claim result.has_just_enough_trucks(equipment)

  var after = before, traffic = Traffic(layout)
  match weather {
    :storm(inches) => plow_storm(edit after, edit traffic, layout, inches)
    :thaw(percent) => after.thaw(percent)
  }

  Stage {
    before,
    after,
    traffic,
    truckloads: equipment.truckloads_for(after.hauled - before.hauled),
  }
}

// A storm is plowed an inch at a time, so that the piles fill side by side, each at its own rate.
fn plow_storm(edit account: Ledger, edit traffic: Traffic, layout: Layout, inches: Inches) {
  proved require account.piles.size == layout.piles.size
  proved require traffic.is_sized_for(layout) and traffic.is_empty()
  claim traffic.keeps_the_rules(layout, account) and traffic.accounts_for(old account, account)
  claim every made in traffic.deliveries { units_in(made) == inches }
  claim account.melted == old account.melted
  claim account.cleared == old account.cleared + layout.sources.size * inches

  // Nothing melts during a storm, so a cell needn't ask again at the piles that it has found full.
  var found_full = List.filled(layout.sources.size, 0)
  for inch in 1..=inches {
    // The rules hold of the inches so far, and the piles that were found full still are.
    invariant traffic.has_reached(0, inch) and traffic.keeps_the_rules(layout, account)
    invariant found_full.size == layout.sources.size
      and every i, n in found_full { has_passed(layout.sources[i], n, account, traffic) }

    for index in 0..layout.sources.size {
      found_full[index] =
        plow_cell(edit account, edit traffic, layout, index, inch, found_full[index])
    }
  }
}

// The cell's first few choices are full, and their overflows have been noted.
spec fn has_passed(source: Source, count: Int, account: Ledger, traffic: Traffic) -> Bool {
  0 <= count <= source.choices.size
    and account.are_full(source.choices[..count])
    and traffic.have_overflowed(source.choices[..count])
}

// Clears one inch from one cell, and returns how many of the cell's choices it went past.
fn plow_cell(
  edit account: Ledger,
  edit traffic: Traffic,
  layout: Layout,
  index: Size,
  inch: Int,
  known_full: Int,
) -> Int {
  proved require index < layout.sources.size and inch >= 1
  proved require traffic.has_reached(index, inch) and traffic.keeps_the_rules(layout, account)
  proved require has_passed(layout.sources[index], known_full, account, traffic)
  claim traffic.has_reached(index + 1, inch) and traffic.keeps_the_rules(layout, account)
  claim has_passed(layout.sources[index], result, account, traffic)
  claim account.has_same_piles_as(old account)
  claim account.cleared == old account.cleared + 1 and account.melted == old account.melted

  // The ledger and the record change by the same amounts.
  claim account.hauled - traffic.total_to(:trucks)
    == old (account.hauled - traffic.total_to(:trucks))
  claim every pile, stock in old account.piles {
    account.piles[pile].load - traffic.total_to(:pile(pile))
      == stock.load - (old traffic).total_to(:pile(pile))
  }

  // What the other cells have found stays true.
  claim every pile, stock in old account.piles { account.piles[pile].load >= stock.load }
  claim every pile, noted in old traffic.overflow_inches {
    noted is none or traffic.overflow_inches[pile] == noted
  }

  source = layout.sources[index]
  var passed = known_full
  while source.choices.get(passed) is some(choice) and not account.piles[choice.pile].has_room() {
    invariant identical(traffic.deliveries, old traffic.deliveries) and traffic.is_sized_for(layout)
    invariant has_passed(source, passed, account, traffic)
    invariant every pile, noted in old traffic.overflow_inches {
      traffic.overflow_inches[pile] == noted
        or (noted is none
          and traffic.overflow_inches[pile] == inch
          and any i in 0..passed { source.choices[i].pile == pile })
    }

    traffic.note_overflow(choice.pile, inch)
    passed += 1
  }

  destination = account.clear_unit(source.choices, from: passed)

  // The piles that were skipped are just those that the cell would have preferred.
  prove match source.choices.get(passed) {
    some(choice) => destination == :pile(choice.pile)
    none => destination == :trucks
  }

  prove every pile in 0..layout.piles.size {
    layout.prefers(source.cell, pile, destination)
      == any i in 0..passed { source.choices[i].pile == pile }
  }

  traffic.note_delivery(index, destination)
  passed
}
