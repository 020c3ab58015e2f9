// What becomes of a plan's winter: the answers that the page shows.
import ./grid
import ./layout { Layout }
import ./ledger { Ledger }
import ./plan { Plan }
import ./season { Stage }

// The plan is kept beside its results, so that a view can't mix one plan's with another's.
pub data Forecast { plan: Plan, layout: Layout, stages: List<Stage> }

pub fn Forecast.new(plan: Plan) -> Forecast {
  claim result.layout.is_for(plan.map, plan.equipment.push_feet / grid.cell_feet)
  claim result.stages.size == plan.winter.size + 1
  claim every stage in result.stages { stage.fits(result.layout, plan.equipment) }

  layout = Layout(plan.map, plan.equipment.max_steps())
  stages = season.play(layout, plan.winter.map(event => event.weather), plan.equipment)
  Forecast { plan, layout, stages }
}

pub fn Forecast.last_stage(self) -> Int { @stages.size - 1 }

pub fn Forecast.totals(self) -> read Ledger { @stages[@last_stage()].after }

pub fn Forecast.truckloads(self) -> Int { @stages.sum(stage => stage.truckloads) }

pub fn Forecast.dollars(self) -> Int { @truckloads() * @plan.equipment.load_dollars }

pub fn Forecast.inches(self) -> Int { @plan.winter.sum(event => event.weather.inches()) }

// A moment of the winter: a storm, and the inch of it that was being plowed.
pub data Overflow { stage: Int, inch: Int }

pub spec fn Overflow.is_no_later_than(self, other: Overflow) -> Bool {
  @stage < other.stage or (@stage == other.stage and @inch <= other.inch)
}

// When a pile first has to turn snow away, or none if it lasts the winter.
pub fn Forecast.overflow_of(self, pile: Int) -> Overflow? {
  stage = try @stages.find_where(stage => stage.traffic.overflow_inches[pile] is not none)
  Overflow { stage, inch: try @stages[stage].traffic.overflow_inches[pile] }
}

// The winter's first overflow, and all the piles that overflow in that same inch.
pub fn Forecast.first_overflow(self) -> (Overflow, List<Int>)? {
  claim every pile in 0..@layout.piles.size {
    if @overflow_of(pile) is some(own) {
      result is some((moment, named))
        and moment.is_no_later_than(own)
        and named.has(pile) == (own == moment)
    }
  }

  claim if result is some((moment, named)) {
    not named.is_empty() and every pile in named { @overflow_of(pile) == moment }
  }

  piles = List.filled_by(@layout.piles.size, pile => Int(pile))
  overflows = piles.filter_map(pile => @overflow_of(pile))
  first = try overflows.min_by(overflow => (overflow.stage, overflow.inch))
  (first, piles.filter(pile => @overflow_of(pile) == first))
}
