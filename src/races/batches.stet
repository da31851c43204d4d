// Shares the variables out among the cores, and collects what each batch finds.
import parallel
import ../code/accesses { VariableId }
import ../code/firmware { Firmware }
import ../code/flow { BadFirmware }
import ../interrupts/outlines { Lanes }
import ../report/entries { Entry }
import ../search/budgets { Budget, Limits, Terms }
import ../search/search { Cost }
import ./checker { Checker }

// A batch has at most this many sites, unless they're all one variable's.
const batch_sites = 50

// A job hands back the rest of its batch after this many steps, in case the budget has run out.
const job_steps = 1_000_000

// These keep the memory under a gigabyte, however many cores there are.
const max_jobs = 8
const max_large_jobs = 2

// A batch is large if its first variable has turned out to be.
data Batch { first: VariableId, end: VariableId, sites: Int = 0, is_large: Bool = false }

// One job's part of the report.
pub data Section {
  first: VariableId,
  text: List<u8> = [],
  races: Int = 0,
  variables: Int = 0,
  accepted: Int = 0,
  counts: List<(Entry, Int)> = [],  // how many races have each entry of interest
  refusal: BadFirmware? = none,
}

// A checker goes from one batch to the next, so that its memory is only allocated once. A large
// batch has one of its own, so that its memory isn't kept.
type Agenda {
  budget: Budget,
  batches: List<Batch>,
  large_jobs: Int = 0,
  sections: List<Section> = [],
  idle: List<Box<Checker>> = [],
}

type Job { batch: Batch, terms: Terms, checker: Box<Checker>? }

type Done {
  section: Section,
  was_large: Bool,
  costs: List<(Lanes, Cost)> = [],
  rest: Batch? = none,
  checker: Box<Checker>? = none,  // if it's to be used again
}

// Returns the sections in the order of their variables, or fails for the first that's refused.
// `add` is called for each variable that has races, with the checker that has just found them.
pub fn check_all(
  firmware: Firmware,
  limits: Limits,
  core_count: Int,
  add: pure fn(edit Section, VariableId, edit Checker),
) -> List<Section> {
  require core_count > 0

  var budget = Budget(limits)
  loop {
    var agenda = parallel.work_through(
      Agenda { budget, batches: batches_of(firmware) },
      min(core_count, max_jobs),
      next: (edit agenda) => agenda.next_job(),
      run: (take job) => job.run(firmware, add),
      finish: (edit agenda, take done) => agenda.finish(done),
    )

    budget = agenda.budget.retry()
    if agenda.budget.is_overspent() { continue }
    agenda.sections.sort_by_int(section => section.first)
    for section in agenda.sections {
      if section.refusal is some(refusal) { fail refusal }
    }

    return take agenda.sections
  }
}

// The batches are taken from the end, so that no core is left with a long one when the rest are
// done.
fn batches_of(firmware: Firmware) -> List<Batch> {
  var batches = List<Batch>()
  for id in 0..u16(firmware.accesses.variables.size) {
    count = firmware.accesses.points_of(id).size
    if not (batches.last() is some(last) and last.sites + count <= batch_sites) {
      batches.push(Batch { first: id, end: id })
    }

    edit batch = batches[batches.size - 1]
    batch.end += 1
    batch.sites += count
  }

  batches.sort_by_int(batch => batch.sites)
  batches
}

// The other batches wait behind a large one, since it may well use up the budget.
fn Agenda.next_job(edit self) -> Job? {
  is_large = (try @batches.last()).is_large
  if @budget.is_overspent() or (is_large and @large_jobs == max_large_jobs) { return none }
  if is_large { @large_jobs += 1 }
  Job {
    batch: try @batches.pop(),
    terms: @budget.terms(is_large),
    checker: if is_large { none } else { @idle.pop() },
  }
}

fn Agenda.finish(edit self, take done: Done) {
  @sections.push(take done.section)
  for (view, cost) in done.costs { @budget.charge(view, cost) }
  if done.rest is some(rest) { @batches.push(rest) }
  if done.was_large { @large_jobs -= 1 }
  if take done.checker is some(checker) { @idle.push(checker) }
}

fn Job.run(take self, firmware: Firmware, add: fn(edit Section, VariableId, edit Checker)) -> Done {
  var checker = (take @checker) else Box.of(Checker(firmware))
  var done = Done { section: Section { first: @batch.first }, was_large: @batch.is_large }
  for id in @batch.first..@batch.end {
    if done.costs.sum(((_, cost)) => cost.steps) > job_steps {
      done.rest = Batch { first: id, end: @batch.end }
      break
    }

    has_races = checker.value.check(firmware, id, @terms) catch e {
      done.section.refusal = e
      break
    }

    costs = checker.value.costs()
    if costs.any(((_, cost)) => @terms.is_outgrown_by(cost)) {
      done.rest = Batch { first: id, end: @batch.end, is_large: true }
      break
    }

    done.costs.extend(costs)
    if has_races { add(edit done.section, id, edit checker.value) }
  }

  done.section.text.shrink_to_fit()
  if not @batch.is_large { done.checker = checker }
  done
}
