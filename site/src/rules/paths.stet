// The kinds that join form trees, so there's only one path between two of them. This file has no
// code. The proofs in knock_on.stet use it to show that a change reaches no companion twice.
import ./kinds { Kind, attaches_to }

// Whether the path from `start` to `end` begins with a step to `next`.
pub spec fn lies_beyond(start: Kind, next: Kind, end: Kind) -> Bool {
  opaque

  (attaches_to(next) == start and hangs_from(end, next))
    or (attaches_to(start) == next and not hangs_from(end, start))
}

spec fn hangs_from(kind: Kind, top: Kind) -> Bool {
  decreases Int(kind)
  claim if result { Int(top) <= Int(kind) }

  kind == top or (attaches_to(kind) is some(base) and hangs_from(base, top))
}

pub proof fn a_step_is_a_path(start: Kind, next: Kind) {
  about lies_beyond(start, next, next)
  claim if start.joins(next) { lies_beyond(start, next, next) }
}

pub proof fn no_path_comes_back(start: Kind, next: Kind, end: Kind) {
  about lies_beyond(start, next, end)
  claim if lies_beyond(start, next, end) { end != start }
}

pub proof fn paths_extend(start: Kind, next: Kind, after: Kind, end: Kind) {
  about lies_beyond(start, next, end), lies_beyond(next, after, end)
  claim if start.joins(next) and after != start and lies_beyond(next, after, end) {
    lies_beyond(start, next, end)
  }

  tops_are_in_line(end, start, after)
  hangs_from_what_is_above(end, after, next)
  hangs_from_what_is_above(end, start, next)
}

pub proof fn paths_never_meet(start: Kind, one: Kind, other: Kind, end: Kind) {
  about lies_beyond(start, one, end), lies_beyond(start, other, end)
  claim if lies_beyond(start, one, end) and lies_beyond(start, other, end) { one == other }

  tops_are_in_line(end, one, other)
  hangs_from_what_is_above(end, one, start)
  hangs_from_what_is_above(end, other, start)
}

proof fn hangs_from_what_is_above(kind: Kind, top: Kind, above: Kind) {
  decreases Int(kind)
  claim if hangs_from(kind, top) and attaches_to(top) == above { hangs_from(kind, above) }

  if attaches_to(kind) is some(base) { hangs_from_what_is_above(base, top, above) }
}

proof fn tops_are_in_line(kind: Kind, one: Kind, other: Kind) {
  decreases Int(kind)
  claim if hangs_from(kind, one) and hangs_from(kind, other) {
    hangs_from(one, other) or hangs_from(other, one)
  }

  if attaches_to(kind) is some(base) { tops_are_in_line(base, one, other) }
}
