// All the limits on a search for updates, and the accounts that are kept against them.
//
// An image is first tried exactly, and each variable takes what it needs from the steps for the
// whole image. If they run out, it's all done again with each variable rationed, and an element
// that overruns its ration is followed roughly. What a variable costs doesn't depend on the others,
// so neither does it matter in what order they finish.
//
// Each view has steps of its own, so that an observer can't use up those of other code. A view is
// known by its lanes.
import ../interrupts/outlines { Lanes }
import ./search { Cost }

// A change to any of these changes some image's report.
pub data Limits {
  // These are for an exact try. On four cores, an image takes over a second, or over 150 MB, to get
  // to any of them.
  image_steps: Int = 64_000_000,
  variable: Cost = Cost { steps: 16_000_000, bytes: 160_000_000 },
  usual_bytes: Int = 32_000_000,  // A variable that needs more is large.

  // These are for a rationed view, and the last two are for any strict search too.
  rationed_steps: Int = 40_000_000,  // These are divided among the view's variables.
  rationed_variable_steps: Int = 10_000_000,
  rationed_element_steps: Int = 1_000_000,

  rough: RoughLimits = RoughLimits {},
}

pub data RoughLimits {
  batch_size: Int = 32,      // A variable's elements are shared out among the cores in batches.
  places: Int = 32,          // A value is followed into this many places before it's adrift,
  places_in_batch: Int = 8,  // or into this many if there are enough elements to fill a batch,
  last_places: Int = 256,    // or into none if it can come back from more bytes than this.
}

// How one variable is to be searched.
pub data Terms {
  limits: Limits = Limits {},
  exact: Lanes = Lanes {},  // The other views are rationed.
  is_large: Bool = false,
}

pub fn Terms.is_exact(self, view: Lanes) -> Bool { not view.meet(@exact).is_empty() }

// An exact try is abandoned if the variable costs more than this.
pub fn Terms.ceiling(self) -> Cost {
  if @is_large { @limits.variable } else { Cost { ..@limits.variable, bytes: @limits.usual_bytes } }
}

// Whether the variable has to be tried again as a large one.
pub fn Terms.is_outgrown_by(self, cost: Cost) -> Bool {
  not @is_large and cost.bytes > @limits.usual_bytes
}

// Returns the steps for a variable with this many elements, in a rationed view.
pub fn Limits.share(self, element_count: Int, variable_count: Int) -> Int {
  min(element_count * (@rationed_steps / variable_count), @rationed_variable_steps)
}

pub type Budget {
  limits: Limits,
  exact: Lanes = Lanes.all(0xff),
  spent: Map<Lanes, Int> = Map(),
  overspent: Lanes = Lanes {},
}

pub fn Budget.new(limits: Limits) -> Budget { Budget { limits } }

pub fn Budget.terms(self, is_large: Bool) -> Terms {
  Terms { limits: @limits, exact: @exact, is_large }
}

// Takes what one variable has cost in one view. A large one's steps are slower, so they count
// double.
pub fn Budget.charge(edit self, view: Lanes, cost: Cost) {
  edit spent = @spent.get_or_insert(view, 0)
  spent += if cost.bytes > @limits.usual_bytes { 2 * cost.steps } else { cost.steps }
  if spent > @limits.image_steps or cost.exceeds(@limits.variable) {
    @overspent = @overspent.join(view)
  }
}

pub fn Budget.is_overspent(self) -> Bool { not @overspent.is_empty() }

// Returns the budget for another try, in which the views that overspent are rationed.
pub fn Budget.retry(self) -> Budget {
  Budget { limits: @limits, exact: @exact.without(@overspent) }
}
