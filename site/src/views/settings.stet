// The plan's name, and what the contractor's equipment can do.
import ../equipment { Equipment, units_per_foot, units_per_yard }
import ../grid { cell_feet }
import ../state/desk
import ../state/unfinished

// The selector of what's dragged here.
pub const draggable = "[type=range]"

table Setting  | label: Str             | low: Int | high: Int | step: Int {
  pile_feet    | "Pile height"          | 1        | 12        | 1
  push_feet    | "Longest push"         | 10       | 300       | 10
  truck_yards  | "Truck size"           | 1        | 40        | 1
  load_dollars | "Price of a truckload" | 0        | 1000      | 1
  curb_feet    | "Push past the curb"   | 0        | 30        | 10
}

fn Setting.read_from(self, equipment: Equipment) -> Int {
  match self {
    :pile_feet => equipment.pile_feet
    :push_feet => equipment.push_feet
    :truck_yards => equipment.truck_yards
    :load_dollars => equipment.load_dollars
    :curb_feet => equipment.curb_feet
  }
}

fn Setting.write_to(self, edit equipment: Equipment, amount: Int) {
  match self {
    :pile_feet => equipment.pile_feet = amount
    :push_feet => equipment.push_feet = amount
    :truck_yards => equipment.truck_yards = amount
    :load_dollars => equipment.load_dollars = amount
    :curb_feet => equipment.curb_feet = amount
  }
}

fn Setting.with_unit(self, amount: Int) -> Text {
  match self {
    :pile_feet | :push_feet | :curb_feet => "{amount} ft"
    :truck_yards => "{amount} yd³"
    :load_dollars => "${amount.with_commas()}"
  }
}

pub view Settings() {
  <section class="panel padded">
    <h2>"The contract"</h2>
    <label>
      "Neighborhood"
      <input
        maxlength="60"
        value={desk.saved.name}
        on.change={desk.change(plan => plan.name = value)}
      />
    </label>
    for setting in Setting.all { <Slider setting={setting}/> }
    <small class="muted">
      "A unit is one inch of snow on one {cell_feet} × {cell_feet} ft cell. "
      "Once plowed, {units_per_yard} units make a cubic yard. "
      "A cell of pile lawn holds {units_per_foot} units for each foot of height."
    </small>
  </section>
}

// The forecast follows the thumb, and the whole drag is one step to undo. A touch that the browser
// takes over, as it does to scroll, changes nothing.
view Slider(setting: Setting) {
  live amount = setting.read_from(desk.forecast.plan.equipment)

  // There's only one preview at a time, so a stroke has to end first.
  fn preview(chosen: Int) {
    unfinished.end_stroke()
    desk.preview(plan => setting.write_to(edit plan.equipment, chosen))
  }

  <label>
    <span class="row">{setting.label} <b class="end">{setting.with_unit(@amount)}</b></span>
    <input
      type="range"
      aria-label={setting.label}
      aria-valuetext={setting.with_unit(@amount)}
      min={setting.low}
      max={setting.high}
      step={setting.step}
      value={@amount}
      on.input={preview(value)}
      on.change={desk.change(plan => setting.write_to(edit plan.equipment, value))}
      on.pointercancel={desk.drop_preview()}
    />
  </label>
}
