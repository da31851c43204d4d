// Decides whether an image is quick and small enough to have all of its updates followed exactly.
//
// That's tried first, and each variable takes what it needs from the steps for the whole image. If
// they run out, it's all done again with each variable rationed, and some followed roughly. What a
// variable costs doesn't depend on the others, so neither does it matter in what order they finish.
//
// Each view has steps of its own, so that an observer can't use up those of other code. A view is
// known by its lanes.
import ./outlines { Lanes }
import ./search { Cost }

// On four cores, an image takes over a second, or over 150 MB, to get to any of these.
pub data Limits {
  image_steps: Int = 64_000_000,
  variable: Cost = Cost { steps: 16_000_000, bytes: 160_000_000 },
  usual_bytes: Int = 32_000_000,     // A variable that needs more is large.
  rationed_steps: Int = 40_000_000,  // These are divided among the variables of a rationed view.
}

// How one variable is to be searched. In a view that's tried exactly, a search is left unfinished
// if the variable goes over its allowance.
pub data Terms {
  exact: Lanes = Lanes {},  // The other views are rationed.
  allowance: Cost = Cost {},
  rationed_steps: Int = Limits {}.rationed_steps,
}

pub type Budget {
  limits: Limits,
  exact: Lanes = Lanes.all(0xff),
  spent: Map<Lanes, Int> = Map(),
  overspent: Lanes = Lanes {},
}

pub fn Budget.new(limits: Limits) -> Budget { Budget { limits } }

pub fn Budget.terms(self, is_large: Bool) -> Terms {
  bytes = if is_large { @limits.variable.bytes } else { @limits.usual_bytes }
  Terms {
    exact: @exact,
    allowance: Cost { ..@limits.variable, bytes },
    rationed_steps: @limits.rationed_steps,
  }
}

// Takes what one variable has cost in one view. A large one's steps are slower, so they count
// double.
pub fn Budget.charge(edit self, view: Lanes, cost: Cost) {
  edit spent = @spent.get_or_insert(view, 0)
  spent += if cost.bytes > @limits.usual_bytes { 2 * cost.steps } else { cost.steps }
  if spent > @limits.image_steps or cost.exceeds(@limits.variable) {
    @overspent = @overspent.join(view)
  }
}

pub fn Budget.is_overspent(self) -> Bool { not @overspent.is_empty() }

// Returns the budget for another try, in which the views that overspent are rationed.
pub fn Budget.retry(self) -> Budget {
  Budget { limits: @limits, exact: @exact.without(@overspent) }
}
