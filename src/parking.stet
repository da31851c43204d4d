// Where a value can be parked on its way back to one variable. Most variables' values never are, so
// nothing is worked out until it's asked for.
import ./accesses { Subject, VariableId }
import ./feeders { Feeders }
import ./firmware { Firmware }
import ./marks { Marks }

pub type Parking {
  feeders: Feeders,
  has_sources: Bool = false,
  sources: Marks,             // the variables whose loads can be stored in this one
  used: Marks,                // those of them that a value has been parked in
  pub readonly sites: Marks,  // the accesses to those
}

pub fn Parking.new(firmware: Firmware) -> Parking {
  Parking {
    feeders: Feeders(firmware.flow),
    sources: Marks(firmware.accesses.variables.size),
    used: Marks(firmware.accesses.variables.size),
    sites: Marks(firmware.flow.points.size),
  }
}

// Makes it ready for another variable.
pub fn Parking.clear(edit self) {
  if not replace(edit @has_sources, false) { return }
  @feeders.clear()
  @sources.clear()
  @used.clear()
  @sites.clear()
}

// Whether a value that's loaded from a variable can be stored in the subject, by registers alone.
pub fn Parking.can_feed(
  edit self,
  firmware: Firmware,
  variable: VariableId,
  subject: Subject,
) -> Bool {
  if not replace(edit @has_sources, true) {
    for site in subject.sites { @feeders.add(firmware.flow, firmware.survey, site.point) }
    for load in @feeders.loads { @sources.add(firmware.accesses.variable_at(load)) }
  }

  if not @sources.has(variable) { return false }
  if @used.add(variable) {
    for point in firmware.accesses.points_of(variable) { @sites.add(point) }
  }

  true
}
