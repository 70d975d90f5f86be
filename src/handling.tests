import ./input
import ./samples { files }

const museum = input.read(files("", "North,0,0, / South,0,0,"), Period { first: 0, last: 0 })
const north = CaseId.at(museum.cases, 0)

// There's a letter for each day from day 0: N or S if it's planned for North or South, n or s if
// that's on file, l for a loan, and anything else for a day in storage.
fn itinerary(limits: Limits, letters: Str) -> Itinerary {
  var outings = List<Outing>(), first = 0
  for run in letters.bytes.chunks_by(letter => letter) {
    days = Period { first, last: first + run.size - 1 }
    first += run.size
    case: CaseId? = match run[0] {
      'N' | 'n' => north
      'S' | 's' => CaseId.at(museum.cases, 1)
      'l' => none
      else => continue
    }

    outings.push(Outing { days, case, is_planned: run[0] is 'N' | 'S' })
  }

  Itinerary { limits, outings }
}

// Imagines the days that are marked ? in North.
fn breach_of(limits: Limits, letters: Str) -> Breach? {
  first = letters.find('?') else panic("some day is marked")
  itinerary(limits, letters).breach(north, Period { first, last: first + letters.count("?") - 1 })
}

test "only a wholly planned display can be too short" {
  limits = Limits { min_days: 4 }
  expect breach_of(limits, each("????", "NN??", "N??N", "n?", "?n", "nN?")) is none
  expect breach_of(limits, each("???", "N?N", "s???l", "SSS?", "nnn.?")) == :too_short
}

test "the longest display counts planned days and days on file together" {
  limits = Limits { max_days: 4 }
  expect breach_of(limits, each("????", "nN?n", "sss????lll", "nnnnnn.?")) is none
  expect breach_of(limits, each("?????", "nNn?N", "?NnNn", "nnnnnn?")) == :too_long
}

test "rest is counted to the nearest display or loan on each side" {
  limits = Limits { rest_days: 2 }
  expect breach_of(limits, each("?", "l..?..S", "N..?..n")) is none
  expect breach_of(limits, each("ll.?", "lS?", "NN.?", "nn.?", "ss?s")) == :rest_after(1)
  expect breach_of(limits, each("?.ll", ".?Sl", "?.NN", "?.nn", "n?ss")) == :rest_before(2)
  expect breach_of(Limits {}, "S?l") is none
}

test "a side that joins a display needs no rest, even if what's on file has had none" {
  expect breach_of(Limits { rest_days: 9 }, each("ln?", "?nl", "N?N")) is none
}

test "rest comes before length, and a limit may be any size" {
  most = Int.max_value()
  expect breach_of(Limits { max_days: 1, rest_days: most }, "l??") == :rest_after(0)
  expect breach_of(Limits { min_days: most, rest_days: most }, "?l") == :rest_before(1)
  expect breach_of(Limits { min_days: most, max_days: most }, "?") == :too_short
}

// Each of the days is a step.
fn daily(letters: Str) -> List<Period> {
  List.filled_by(letters.size, day => Period { first: day, last: day })
}

fn shortest_from(start: Size, limits: Limits, letters: Str) -> Size? {
  itinerary(limits, letters).shortest_run(north, daily(letters), start, start)
}

test "a run goes on until it's long enough, or joins a display that is too near to rest for" {
  expect shortest_from(0, Limits {}, "....") == 1
  expect shortest_from(0, Limits { min_days: 3 }, "...l") == 3
  expect shortest_from(0, Limits { min_days: 3 }, each("..", "..l.", "l...")) is none
  expect shortest_from(0, Limits { min_days: 9 }, "..n") == 2
  expect shortest_from(1, Limits { rest_days: 3 }, "N...N") == 4
  expect shortest_from(1, Limits { rest_days: 3, max_days: 4 }, "N...N") is none
  expect shortest_from(1, Limits { rest_days: 3 }, "N...S") is none
}

test "there's room in just the steps that some run which fits includes" {
  letters = "...l.....l.......n"
  room = itinerary(Limits { min_days: 3, max_days: 3, rest_days: 1 }, letters)
    .room(north, daily(letters))
  expect room.map(has_room => if has_room { "+" } else { "-" }).join("") == "-----+++---++++++-"
}

fn planned_letters(given: Itinerary, day_count: Size) -> Text {
  var letters = List.filled(day_count, Text("."))
  for outing in given.outings.filter(outing => outing.is_planned) {
    for day in outing.days.first..=outing.days.last {
      letters[day] = if outing.case == north { "N" } else { "S" }
    }
  }

  letters.join("")
}

test "planning some days joins, splits or replaces the planned outings around them" {
  (before, case, after, outing_count) = each(
    ("NN..NN", some(north), "NNNNNN", 1),
    ("nn..SS", some(north), "..NNSS", 3),
    ("SSSSSS", some(north), "SSNNSS", 3),
    ("NNNNNN", none, "NN..NN", 2),
    (".NNS.l", none, ".N....", 2),
  )
  var changed = itinerary(Limits {}, before)
  changed.plan(Period { first: 2, last: 3 }, case)
  expect planned_letters(changed, 6) == after and changed.outings.size == outing_count
}
