// Follows the gaps inside an indexed access that isn't a burst. A bridge goes from one of its
// touches to the next in the same routine, whatever else is touched or called on the way.
import ../code/firmware { Firmware }
import ../code/flow { PointId }
import ../search/places { Fact }
import ../search/search { First, Goal, Kept, Searcher, Tracker }
import ../sets/marks { Marks }
import ./touches { Touches }

// Searches from the element that's being looked at. `sites` has the points of all the touches.
pub fn cross(
  firmware: Firmware,
  touches: Touches,
  sites: Marks,
  goal: Goal,
  edit searcher: Searcher,
) {
  var firsts = List<First>()
  for touch in touches.all {
    if not touches.owns(touch) { continue }
    if touch.begins_bridge {
      firsts.push(First { point: touch.point, fact: same_element })
    }

    for next in touch.steps_to {
      firsts.push(First { point: touch.point, fact: (u64(touch.address) << 16) | next })
    }
  }

  if firsts.is_empty() { return }
  var tracker = Crossing { firmware, touches, sites }
  searcher.run(firmware, edit tracker, firsts, goal)
}

// A bridge through branches waits for the next touch of its own element. Any other fact has the
// addresses of a bridge's two ends, which are in one straight run.
const same_element: Fact = 0

type Crossing { firmware: read Firmware, touches: read Touches, sites: read Marks }

Crossing is Tracker {
  fn next_event(self, _wait: Fact, start: PointId, end: PointId) -> PointId {
    @sites.first_in(start, end)
  }

  fn step(edit self, point: PointId, wait: Fact, edit kept: Kept) -> Bool {
    if wait != same_element {
      if @firmware.flow.address(point) == u16.wrap(wait) { return true }
    } else if @touches.position(@firmware, point) is some(at) and @touches.owns(@touches.all[at]) {
      return @touches.all[at].ends_bridge
    }

    if @is_alive(point, wait) { kept.add(wait) }
    false
  }

  fn is_alive(self, point: PointId, wait: Fact) -> Bool {
    wait == same_element or wait >> 16 < @firmware.flow.address(point) <= u16.wrap(wait)
  }

  fn can_skip_blocks(self, _wait: Fact) -> Bool { true }

  fn survives(self, _call: PointId, _wait: Fact) -> Bool { true }

  fn begins_in(self, _call: PointId, _wait: Fact) -> Bool { false }

  fn ends_in(self, _call: PointId, _wait: Fact) -> Bool { false }
}
