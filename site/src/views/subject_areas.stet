// The fifth step, where the counselor puts each course in an area.
import ./placing { Placing }

pub view SubjectAreas() {
  <Placing/>
}
