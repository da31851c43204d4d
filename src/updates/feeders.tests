import ../testing/helpers { firmware_of }

// Returns the positions of the loads that feed the source's one store.
fn feeding(source: Str) -> List<PointId> {
  firmware = firmware_of("reset: {source}")
  var feeders = Feeders(firmware.flow)
  for point in 0..u32(firmware.flow.points.size) { feeders.add(firmware, point) }
  feeders.loads.sorted()
}

test "a load feeds a store along any path, until its value is overwritten" {
  expect feeding("ld r0, [1]; jz end; ld r0, [2]; end: st [3], r0; ret") == [0, 2]
  expect feeding("ld r0, [1]; ld r1, [2]; mov r0, r1; st [3], r0; ret") == [1]
}

test "only the shared registers go into a subroutine and come back" {
  expect feeding("ld r0, [1]; ld r8, [2]; call sub; ret; sub: add r0, r8; st [3], r0; ret") == [0]
  expect feeding(
    "ld r8, [1]; call sub; add r0, r8; st [3], r0; ret; sub: ld r0, [2]; ld r8, [2]; ret"
  ) == [0, 5]
}
