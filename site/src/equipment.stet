// What the contractor's machines can do, and what a truckload costs.
import ./grid

// Plowed snow packs to about a third, so an inch on a cell becomes a tenth of a cubic yard.
pub const units_per_yard = 10

// A pile's sides slope, so a cell holds about two cubic yards for each foot of height.
pub const units_per_foot = 20

pub type PileFeet = Int where 1 <= it <= 12
pub type PushFeet = Int where 10 <= it <= 300 and it % grid.cell_feet == 0
pub type CurbFeet = Int where 0 <= it <= 30 and it % grid.cell_feet == 0
pub type TruckYards = Int where 1 <= it <= 40
pub type LoadDollars = Int where 0 <= it <= 1000

pub data Equipment {
  pile_feet: PileFeet = 6,
  push_feet: PushFeet = 150,
  truck_yards: TruckYards = 14,
  load_dollars: LoadDollars = 180,
  // How much of the end of a push may be off the pavement.
  curb_feet: CurbFeet = 0,
}

pub fn Equipment.max_steps(self) -> Size { @push_feet / grid.cell_feet }

pub fn Equipment.curb_steps(self) -> Size { @curb_feet / grid.cell_feet }

// How far a pile can stand from the pavement. A push's first step is always from a paved cell.
pub fn Equipment.setback_feet(self) -> Int { min(@curb_feet, @push_feet - grid.cell_feet) }

pub fn Equipment.capacity_of(self, cells: Size) -> Int { cells * @pile_feet * units_per_foot }

pub fn Equipment.truck_units(self) -> Int { @truck_yards * units_per_yard }

pub fn Equipment.truckloads_for(self, units: Int) -> Int {
  // The trucks can hold all of it, and one fewer couldn't.
  claim (result - 1) * @truck_units() < units <= result * @truck_units()

  units.ceil_div(@truck_units())
}
