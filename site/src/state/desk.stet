// The plan that's being worked on, which is kept in the browser.
import storage
import ../example
import ../forecast { Forecast }
import ../plan { Plan }

live slot = storage.slot("plan", example.alder_court(), from_text: Plan.parse)

pub live saved = @slot.value
pub live forecast = Forecast(@saved)
