// What becomes of a plan's winter: the answers that the page shows.
import ./grid
import ./layout { Layout }
import ./ledger { Ledger }
import ./piles { PileNumber }
import ./plan { Plan }
import ./season { Stage }

// The plan is kept beside its results, so that a view can't mix one plan's with another's.
pub type Forecast {
  pub readonly plan: Plan,
  pub readonly layout: Layout,
  pub readonly stages: List<Stage>,
}
  // It has the plan's map, longest push, push past the curb and assignments.
  claim @layout.is_for(
    @plan.map,
    @plan.equipment.push_feet / grid.cell_feet,
    @plan.equipment.curb_feet / grid.cell_feet,
  )
  claim @layout.assignments == @plan.assignments
  // It starts on bare ground, and takes the plan's storms and thaws in order.
  claim @stages.size == @plan.winter.size + 1 and @stages[0].is_bare()
  claim every n, event in @plan.winter {
    @stages[n + 1].before == @stages[n].after and @stages[n + 1].follows(event.weather)
  }
  // Its piles and trucks are of the plan's sizes.
  claim every stage in @stages {
    stage.fits(@layout, @plan.equipment) and stage.has_just_enough_trucks(@plan.equipment)
  }
  claim every stage in @stages { stage.traffic.keeps_the_rules(@layout, stage.after) }

pub fn Forecast.new(plan: Plan) -> Forecast {
  claim result.plan == plan

  layout = Layout(
    plan.map,
    plan.equipment.max_steps(),
    curb_steps: plan.equipment.curb_steps(),
    assigned: plan.assignments,
  )
  stages = season.play(layout, plan.winter.map(event => event.weather), plan.equipment)
  Forecast { plan, layout, stages }
}

pub fn Forecast.last_stage(self) -> Int { @stages.size - 1 }

pub fn Forecast.totals(self) -> read Ledger { @stages[@last_stage()].after }

pub fn Forecast.truckloads(self) -> Int { @stages.sum(stage => stage.truckloads) }

pub fn Forecast.dollars(self) -> Int { @truckloads() * @plan.equipment.load_dollars }

pub fn Forecast.inches(self) -> Int { @plan.winter.sum(event => event.weather.inches()) }

// A moment of the winter: a storm, and the inch of it that was being plowed.
pub data Overflow { stage: Int, inch: Int }

pub spec fn Overflow.is_no_later_than(self, other: Overflow) -> Bool {
  @stage < other.stage or (@stage == other.stage and @inch <= other.inch)
}

// When a pile first has to turn snow away, or none if it lasts the winter.
pub fn Forecast.overflow_of(self, pile: PileNumber) -> Overflow? {
  claim if result is some(first) {
    @stages[first.stage].traffic.overflow_inches[pile] == first.inch
  }

  claim every n, stage in @stages {
    if stage.traffic.overflow_inches[pile] is not none {
      result is some(first) and first.stage <= n
    }
  }

  stage = try @stages.find_where(stage => stage.traffic.overflow_inches[pile] is not none)
  Overflow { stage, inch: try @stages[stage].traffic.overflow_inches[pile] }
}

// The winter's first overflow, and all the piles that overflow in that same inch.
pub fn Forecast.first_overflow(self) -> (Overflow, List<PileNumber>)? {
  claim every pile in 0..@layout.piles.size {
    if @overflow_of(pile) is some(own) {
      result is some((moment, named))
        and moment.is_no_later_than(own)
        and named.has(pile) == (own == moment)
    }
  }

  claim if result is some((moment, named)) {
    not named.is_empty() and every pile in named { @overflow_of(pile) == moment }
  }

  piles = List.filled_by(@layout.piles.size, pile => PileNumber(pile))
  overflows = piles.filter_map(pile => @overflow_of(pile))
  first = try overflows.min_by(overflow => (overflow.stage, overflow.inch))
  (first, piles.filter(pile => @overflow_of(pile) == first))
}
