// Gives objects to as many cases as possible, for one step: a maximum bipartite matching.

// `holders` has each case's object, and `choices` gives those that a case could have, best first.
// Earlier cases choose first. A case that has an object is never emptied, but it's given another if
// that is the only way to fill an empty one.
pub fn fill<T: Key + Plain>(edit holders: List<T?>, choices: fn(Size) -> List<T>) {
  // Ranking a case's choices is slow, and most cases keep their object, so it's done on demand.
  var ranked = Map<Size, List<T>>()
  for empty in 0..holders.size {
    if holders[empty] is not none { continue }

    // This searches breadth first, so that as few objects as possible are moved.
    case_of = cases_by_object(holders)
    var reached: List<Size> = [empty], wanted_by = Map<Size, Size>(), next = 0
    while next < reached.size {
      case = reached[next]
      next += 1
      objects = ranked.get_or_insert_by(case, () => choices(case))
      if objects.first_where(object => not case_of.has(object)) is some(free) {
        pass_along(edit holders, case, free, wanted_by)
        break
      }

      for object in objects {
        holder = case_of.get(object) else panic("none of these is free")
        if wanted_by.has(holder) { continue }
        wanted_by[holder] = case
        reached.push(holder)
      }
    }
  }
}

fn cases_by_object<T: Key + Plain>(holders: [T?]) -> Map<T, Size> {
  var cases = Map<T, Size>()
  for case, holder in holders {
    if holder is some(object) { cases[object] = case }
  }

  cases
}

// Puts `free` in `start`, whose object goes to the case that wanted it, and so on to the empty
// case.
fn pass_along<T: Key + Plain>(
  edit holders: List<T?>,
  start: Size,
  free: T,
  wanted_by: Map<Size, Size>,
) {
  var case = start, object = free
  while replace(edit holders[case], object) is some(displaced) {
    object = displaced
    case = wanted_by.get(case) else panic("a filled case is only reached from another")
  }
}
