// Where an access ends is judged from all the code that touches its value. An observer must have no
// say in that for other code, so each observer is searched as if the image had nothing else, and
// the other runners are searched together as if it had no observers.
part of firmware

// The code that's searched together. With no observers, the only view is the whole firmware.
pub type View = whole | excerpt(Excerpt)

// `firmware` has just the code that some runners can get to. They keep their lanes, and their
// routines are laid out as in the whole.
pub type Excerpt { firmware: Firmware, in_whole: List<RoutineId> }

fn views_of(whole: Firmware, image: [u8], handlers: [Handler]) -> List<View> {
  if whole.observers == 0 { return [:whole] }
  var views = List<View>()
  groups = whole.flow.runners.group_by(runner => {
    if runner.line is some(line) and isa.includes(whole.observers, line) { line } else { -1 }
  })

  ids = Map.of_pairs(
    List.filled_by(whole.flow.routines.size, id => (whole.flow.routines[id].address, u32(id)))
  )
  for _, runners in groups {
    var lanes = Lanes {}
    for lane, runner in whole.flow.runners.first_items(outlines.lane_count) {
      if runners.has(runner) { lanes = lanes.join(Lanes.only(lane, 0xff)) }
    }

    // There's nothing to look for in code that no handler outranks.
    if whole.openers.of_any(0xff).meet(lanes).is_empty() { continue }
    code = flow.follow_some(image, handlers, line => runners.any(runner => runner.line == line))
    in_whole = code.routines.map(routine => ids[routine.address])
    enabled = whole.enables.of_part(code, in_whole, lanes)
    touched = accesses.collect(code, whole.map)

    // allow(repeated-copy): there are at most nine views, and each names variables in a refusal.
    firmware = put_together(code, whole.map, touched, enabled, whole.openers, whole.observers)
    views.push(:excerpt(Excerpt { firmware: Firmware { ..firmware, lanes }, in_whole }))
  }

  views
}

pub fn View.firmware(self, whole: Firmware) -> read Firmware {
  match self {
    :whole => whole
    :excerpt(excerpt) => excerpt.firmware
  }
}

// Visits one of the whole firmware's subjects as it is in this view, unless nothing here touches
// it.
pub inline fn View.with_subject<E>(self, subject: Subject, visit: fn(Subject) fails E) {
  :excerpt(excerpt) = self else return visit(subject)
  id = excerpt.firmware.accesses.id_of(subject.variable) else return
  visit(excerpt.firmware.accesses.subject(excerpt.firmware.flow, id))
}

pub inline fn View.routine_in_whole(self, routine: RoutineId) -> RoutineId {
  :excerpt(excerpt) = self else return routine
  excerpt.in_whole[routine]
}

pub inline fn View.point_in_whole(self, whole: Flow, point: PointId) -> PointId {
  :excerpt(excerpt) = self else return point
  routine = excerpt.firmware.flow.routine_of(point)
  point - excerpt.firmware.flow.points_of(routine).0 + whole.points_of(excerpt.in_whole[routine]).0
}
