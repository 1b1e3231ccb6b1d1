// Finds the best way to split the wards between two stand-ins, by trying every one.
import ./clashes { clashes_left }
import ./hospital { Hospital, Item, Ward }
import ./matching { stand_ins }
import ./plans { Plan, WardPlan, order_on, plan_ward }
import ./shortlist { Request, rank }

// Goes from a ward's name to the code of the stand-in that the buyer has chosen for it.
pub type Fixed = Map<Text, Text>

// Returns none if no split keeps the fixed wards.
pub fn best_split(hospital: Hospital, request: Request, fixed: Fixed) -> Plan? {
  splits = all_splits(hospital, request, fixed)
  best =
    try splits.min_by(plan => (rank(plan, request.priority), plan.cost(), places(hospital, plan)))
  Plan { ..best, clashes: clashes_left(hospital, request.missing, best.wards) }
}

// Where each ward's stand-in comes in the catalog.
fn places(hospital: Hospital, plan: Plan) -> List<Int> {
  plan.wards.filter_map(on_ward => hospital.items.find_where(item => on_ward.gets(item)))
}

// These have no clashes yet, which are slow to find and don't count toward a rank.
fn all_splits(hospital: Hospital, request: Request, fixed: Fixed) -> List<Plan> {
  candidates = stand_ins(hospital, request.missing, request.required)
  options = hospital.wards_using(request.missing).map(ward => {
    allowed_on(ward, candidates, fixed).map(item => plan_ward(hospital, ward, item))
  })

  var splits = List<Plan>()
  for at, second_item in candidates {
    for item in candidates[..at] {
      for wards in ways_between(item, second_item, options) {
        order = order_on(hospital, request.missing, wards, request.cover_days)
        splits.push(Plan { item, second_item, wards, order, clashes: [] })
      }
    }
  }

  splits
}

// A ward isn't fixed while the stand-in that was chosen for it is off the shortlist.
fn allowed_on(ward: Ward, candidates: [Item], fixed: Fixed) -> List<Item> {
  chosen = candidates.filter(item => fixed.get(ward.name) == item.code)
  if chosen.is_empty() { candidates.list() } else { chosen }
}

// The ways to take one of each ward's options that use both of these stand-ins, and no other.
fn ways_between(first: Item, second: Item, options: [List<WardPlan>]) -> List<List<WardPlan>> {
  narrowed = options.map(own => own.filter(on_ward => on_ward.gets(first) or on_ward.gets(second)))
  one_of_each(narrowed).filter(wards => {
    wards.any(on_ward => on_ward.gets(first)) and not wards.all(on_ward => on_ward.gets(first))
  })
}

fn one_of_each(options: [List<WardPlan>]) -> List<List<WardPlan>> {
  last = options.last() else return [[]]
  one_of_each(options[..options.size - 1]).flat_map(wards => last.map(on_ward => wards + [on_ward]))
}
