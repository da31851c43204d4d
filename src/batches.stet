// Shares the variables out among the cores, and collects what each batch finds.
import parallel
import ./accesses { VariableId }
import ./entries { Entry }
import ./firmware { Firmware }
import ./flow { BadFirmware }
import ./races { Checker }

// A batch has at most this many sites, unless they're all one variable's.
const batch_sites = 50

data Batch { position: Int, first: VariableId, end: VariableId, sites: Int = 0 }

// One batch's part of the report.
pub data Section {
  text: List<u8> = [],
  races: Int = 0,
  variables: Int = 0,
  accepted: Int = 0,
  counts: List<(Entry, Int)> = [],  // how many races have each entry of interest
  refusal: BadFirmware? = none,
}

// A checker goes from one batch to the next, so that its memory is only allocated once.
type Agenda { batches: List<Batch>, sections: List<Section>, idle: List<Box<Checker>> = [] }

type Job { batch: Batch, checker: Box<Checker>? }

type Done { position: Int, section: Section, checker: Box<Checker> }

// Returns the sections in the order of their variables, or fails for the first that's refused.
// `add` is called for each variable that has races, with the checker that has just found them.
pub fn check_all(
  firmware: Firmware,
  at_once: Int,
  add: pure fn(edit Section, VariableId, edit Checker),
) -> List<Section> {
  require at_once > 0

  batches = batches_of(firmware)
  sections = List.filled(batches.size, Section {})
  agenda = parallel.work_through(
    Agenda { batches, sections },
    at_once,
    next: (edit agenda) => agenda.next_job(),
    run: (take job) => job.run(firmware, add),
    finish: (edit agenda, take done) => {
      agenda.sections[done.position] = take done.section
      agenda.idle.push(take done.checker)
    },
  )

  for section in agenda.sections {
    if section.refusal is some(refusal) { fail refusal }
  }

  take agenda.sections
}

// The batches are taken from the end, so that no core is left with a long one when the rest are
// done.
fn batches_of(firmware: Firmware) -> List<Batch> {
  var batches = List<Batch>()
  for id in 0..u16(firmware.accesses.variables.size) {
    count = firmware.accesses.points_of(id).size
    if not (batches.last() is some(last) and last.sites + count <= batch_sites) {
      batches.push(Batch { position: batches.size, first: id, end: id })
    }

    edit batch = batches[batches.size - 1]
    batch.end += 1
    batch.sites += count
  }

  batches.sort_by_int(batch => batch.sites)
  batches
}

fn Agenda.next_job(edit self) -> Job? { Job { batch: try @batches.pop(), checker: @idle.pop() } }

fn Job.run(take self, firmware: Firmware, add: fn(edit Section, VariableId, edit Checker)) -> Done {
  var checker = (take @checker) else Box.of(Checker(firmware)), section = Section {}
  for id in @batch.first..@batch.end {
    has_races = checker.value.check(firmware, id) catch e {
      section.refusal = e
      break
    }

    if has_races { add(edit section, id, edit checker.value) }
  }

  section.text.shrink_to_fit()
  Done { position: @batch.position, section, checker }
}
