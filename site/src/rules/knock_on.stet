// Follows a new item through one ward's supplies. A companion that doesn't fit it has to change,
// and the replacement then has to fit its own companions, and so on.
import ./fits { Pair }
import ./hospital { Hospital, Item }
import ./kinds { Kind }
import ./matching { agree, is_in_catalog, may_stand_in, stand_ins }
import ./proof_only/kind_paths { lies_beyond }

// At a dead end, the companion doesn't fit, and nothing that could replace it is known to.
pub type Outcome = stays | unknown | changes_to(Item) | dead_end

// A place where an item that's new to the ward meets one that's there already.
pub data Joint { incoming: Item, companion: Item, outcome: Outcome }

pub data Tally { dead_ends: Size, unknowns: Size, changes: Size }

// Of two tallies, the lesser is the easier switch to make.
Tally is Ordered

pub fn tally(joints: [Joint]) -> Tally {
  Tally {
    dead_ends: joints.count(joint => joint.outcome is :dead_end),
    unknowns: joints.count(joint => joint.outcome is :unknown),
    changes: joints.count(joint => joint.outcome is :changes_to(_)),
  }
}

// Returns every joint that `incoming` affects. If it's itself a replacement, `cause` is the kind of
// the item that it was chosen to fit.
pub fn follow(
  hospital: Hospital,
  supplies: [Item],
  incoming: Item,
  cause: Kind? = none,
) -> List<Joint> {
  claim every joint in result { is_on_record(hospital, joint) }
  claim covers_companions(result, supplies, incoming, cause)
  claim covers_replacements(result, supplies)
  claim every joint in result { is_on_ward(joint, supplies) }
  claim all_follow_from(result, incoming, cause)
  claim if has_one_of_each_kind(supplies) { meets_each_kind_once(result, incoming.kind) }

  // Each joint is down the path through one of the companions, which is why no two coincide.
  claim every joint in result {
    any next in supplies {
      cause != next.kind and lies_beyond(incoming.kind, next.kind, joint.companion.kind)
    }
  }

  var joints = List<Joint>()
  for at, companion in supplies {
    // The joints so far are down earlier companions' paths, which this one's path never meets.
    invariant every joint in joints {
      any next in supplies[..at] {
        cause != next.kind and lies_beyond(incoming.kind, next.kind, joint.companion.kind)
      }
    }

    if incoming.kind.joins(companion.kind) and cause != companion.kind {
      joints += settle(hospital, supplies, incoming, companion)
    }
  }

  joints
}

// Returns the joint between these two items, and then any that a change of the companion affects.
fn settle(hospital: Hospital, supplies: [Item], incoming: Item, companion: Item) -> List<Joint> {
  proved require incoming.kind.joins(companion.kind)
  proved require any item in supplies { identical(item, companion) }

  claim every joint in result { is_on_record(hospital, joint) }
  claim has_joint(result, incoming, companion)
  claim covers_replacements(result, supplies)
  claim every joint in result { is_on_ward(joint, supplies) }
  claim every at, joint in result {
    (identical(joint.incoming, incoming) and joint.companion.kind == companion.kind)
      or has_cause(result, at)
  }

  claim if has_one_of_each_kind(supplies) { meets_each_kind_once(result, incoming.kind) }
  claim every joint in result {
    lies_beyond(incoming.kind, companion.kind, joint.companion.kind)
  }

  outcome: Outcome = match hospital.fit(incoming, companion) {
    :fits => :stays
    :unknown => :unknown
    :misfit => match best_replacement(hospital, supplies, incoming, companion) {
      some(replacement) => :changes_to(replacement)
      none => :dead_end
    }
  }

  joint = Joint { incoming, companion, outcome }
  :changes_to(replacement) = outcome else return [joint]
  further = follow(hospital, supplies, replacement, cause: incoming.kind)
  prove every next in further {
    lies_beyond(incoming.kind, companion.kind, next.companion.kind)
  }

  [joint] + further
}

// Of the replacements that are known to fit, picks the one that causes the least further trouble,
// then the one that would last longest, and then the one with the most pieces.
fn best_replacement(
  hospital: Hospital,
  supplies: [Item],
  incoming: Item,
  companion: Item,
) -> Item? {
  claim if result is some(item) { can_replace(hospital, item, incoming, companion) }
  claim if result is some(item) { is_in_catalog(hospital, item) }
  claim if result is none {
    every item in hospital.items { not can_replace(hospital, item, incoming, companion) }
  }

  fitting =
    replacements_for(hospital, companion).filter(item => hospital.fit(incoming, item) == :fits)
  fitting.min_by(
    item => (
      tally(follow(hospital, supplies, item, cause: incoming.kind)),
      -days_in_place_of(hospital, item, companion),
      -item.available_pieces(),
    )
  )
}

// How long the item would last if it took over all of the companion's use, on top of its own.
fn days_in_place_of(hospital: Hospital, item: Item, companion: Item) -> Int {
  daily = hospital.use_of(item) + hospital.use_of(companion)
  if item.kind.is_reusable or daily == 0 { return Int.max_value() }
  item.available_pieces() / daily
}

// The items that would do a companion's job, whether or not they fit. The buyer's marks add to the
// critical properties, and can't take one away.
fn replacements_for(hospital: Hospital, companion: Item) -> List<Item> {
  required = hospital.critical_properties_of(companion.kind) + hospital.marks_on(companion)
  stand_ins(hospital, companion, required)
}

// The replacements that could get past a dead end, if a bench check found that they fit.
pub fn worth_trying(hospital: Hospital, joint: Joint) -> List<Item> {
  claim every item in result { is_untried_way_out(hospital, item, joint) }
  claim every item in hospital.items {
    if is_untried_way_out(hospital, item, joint) {
      any found in result { found.code == item.code }
    }
  }

  if joint.outcome is not :dead_end { return [] }
  suitable = replacements_for(hospital, joint.companion)
  suitable.filter(item => hospital.fit(joint.incoming, item) == :unknown)
}

// The pairs whose fit went into these joints. Where a companion doesn't fit, that takes in the
// replacements that were passed over, since their records decided the matter too.
pub fn pairs_weighed(hospital: Hospital, supplies: [Item], joints: [Joint]) -> List<Pair> {
  var pairs = List<Pair>()
  for joint in joints {
    incoming = joint.incoming
    pairs.push(Pair { first: incoming.code, second: joint.companion.code })
    if joint.outcome is :stays | :unknown { continue }
    for item in replacements_for(hospital, joint.companion) {
      pairs.push(Pair { first: incoming.code, second: item.code })
      if hospital.fit(incoming, item) != :fits { continue }
      further = follow(hospital, supplies, item, cause: incoming.kind)
      pairs += pairs_weighed(hospital, supplies, further)
    }
  }

  pairs
}

// A joint says just what the records do, and so says "unknown" wherever they're silent.
pub spec fn is_on_record(hospital: Hospital, joint: Joint) -> Bool {
  fit = hospital.fit(joint.incoming, joint.companion)
  match joint.outcome {
    :stays => fit == :fits
    :unknown => fit == :unknown
    :changes_to(item) => fit == :misfit
      and is_in_catalog(hospital, item)
      and can_replace(hospital, item, joint.incoming, joint.companion)
    :dead_end => fit == :misfit and every item in hospital.items {
      not can_replace(hospital, item, joint.incoming, joint.companion)
    }
  }
}

spec fn can_replace(hospital: Hospital, item: Item, incoming: Item, companion: Item) -> Bool {
  hospital.fit(incoming, item) == :fits and is_suitable(hospital, item, companion)
}

pub spec fn is_untried_way_out(hospital: Hospital, item: Item, joint: Joint) -> Bool {
  joint.outcome is :dead_end
    and hospital.fit(joint.incoming, item) == :unknown
    and is_suitable(hospital, item, joint.companion)
}

spec fn is_suitable(hospital: Hospital, item: Item, companion: Item) -> Bool {
  may_stand_in(item, companion, hospital.critical_properties_of(companion.kind))
    and agree(companion, item, hospital.marks_on(companion))
}

// No supply that joins the incoming item is skipped.
pub spec fn covers_companions(
  joints: [Joint],
  supplies: [Item],
  incoming: Item,
  cause: Kind?,
) -> Bool {
  every companion in supplies {
    if incoming.kind.joins(companion.kind) and cause != companion.kind {
      has_joint(joints, incoming, companion)
    }
  }
}

// The same goes for every replacement, however far down the chain it is.
pub spec fn covers_replacements(joints: [Joint], supplies: [Item]) -> Bool {
  every joint in joints {
    if joint.outcome is :changes_to(item) {
      covers_companions(joints, supplies, item, joint.incoming.kind)
    }
  }
}

spec fn has_joint(joints: [Joint], incoming: Item, companion: Item) -> Bool {
  any joint in joints {
    joint.incoming.code == incoming.code and joint.companion.code == companion.code
  }
}

// The companion is one that the ward uses, and it does touch the incoming item.
pub spec fn is_on_ward(joint: Joint, supplies: [Item]) -> Bool {
  joint.incoming.kind.joins(joint.companion.kind)
    and any item in supplies { identical(item, joint.companion) }
}

// Each joint is one of the incoming item's own, or comes of an earlier change. The drawing hangs a
// joint off its cause, and so would leave out one that had none.
pub spec fn all_follow_from(joints: [Joint], incoming: Item, cause: Kind?) -> Bool {
  every at, joint in joints {
    (identical(joint.incoming, incoming) and cause != joint.companion.kind) or has_cause(joints, at)
  }
}

spec fn has_cause(joints: [Joint], at: Int) -> Bool {
  at < joints.size and any earlier in 0..at { leads_to(joints[earlier], joints[at]) }
}

// A change leads on to the replacement's other companions, and never back to what caused it.
spec fn leads_to(change: Joint, joint: Joint) -> Bool {
  change.outcome is :changes_to(item)
    and identical(item, joint.incoming)
    and joint.companion.kind != change.incoming.kind
}

pub spec fn has_one_of_each_kind(supplies: [Item]) -> Bool {
  every later, item in supplies {
    every earlier in 0..later { supplies[earlier].kind != item.kind }
  }
}

// No companion is settled twice, and the chain never comes back to the kind that it started from.
pub spec fn meets_each_kind_once(joints: [Joint], start: Kind) -> Bool {
  every later, joint in joints {
    joint.companion.kind != start
      and every earlier in 0..later { joints[earlier].companion.kind != joint.companion.kind }
  }
}
