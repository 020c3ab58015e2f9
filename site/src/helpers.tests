import ./neighborhood { Neighborhood }
import ./sketch

pub fn drawn(lines: [Text]) -> Neighborhood {
  sketch.read(lines) else panic("the test's sketch can't be read")
}
