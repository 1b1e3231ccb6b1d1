// The kinds that join form trees, so there's only one path between two of them. This file has no
// code. The proofs in knock_on.stet use it to show that a change reaches no companion twice.
import ../kinds { Kind, attaches_to }

// Whether the path from `start` to `end` begins with a step to `next`.
pub spec fn lies_beyond(start: Kind, next: Kind, end: Kind) -> Bool {
  opaque

  (attaches_to(next) == start and hangs_from(end, next))
    or (attaches_to(start) == next and not hangs_from(end, start))
}

spec fn hangs_from(kind: Kind, top: Kind) -> Bool {
  decreases Int(kind)
  claim if result { Int(top) <= Int(kind) }

  kind == top or (attaches_to(kind) is some(base) and hangs_from(base, top))
}

pub proof fn a_step_is_a_path(start: Kind, next: Kind) {
  about lies_beyond(start, next, next)
  claim if start.joins(next) { lies_beyond(start, next, next) }
}

pub proof fn no_path_comes_back(start: Kind, next: Kind, end: Kind) {
  about lies_beyond(start, next, end)
  claim if lies_beyond(start, next, end) { end != start }
}

pub proof fn paths_extend(start: Kind, next: Kind, after: Kind, end: Kind) {
  about lies_beyond(start, next, end), lies_beyond(next, after, end)
  claim if start.joins(next) and after != start and lies_beyond(next, after, end) {
    lies_beyond(start, next, end)
  }
}

pub proof fn paths_never_meet(start: Kind, one: Kind, other: Kind, end: Kind) {
  about lies_beyond(start, one, end), lies_beyond(start, other, end)
  claim if lies_beyond(start, one, end) and lies_beyond(start, other, end) { one == other }
}
