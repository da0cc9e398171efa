fn vacancy(places: Int, pupils: List<Int>, taken: Int = 0) -> Vacancy {
  Vacancy { taken, places, pupils }
}

test "a pupil who fits anywhere makes way for one who doesn't" {
  expect share_out([vacancy(1, [0, 1]), vacancy(1, [0])], 2) == [some(1), some(0)]
}

test "every class gets a first pen pal before any gets a second" {
  expect share_out([vacancy(3, [0, 1]), vacancy(3, [0, 1])], 2) == [some(0), some(1)]
  expect share_out([vacancy(3, [0], taken: 1), vacancy(3, [0])], 1) == [some(1)]
}

test "a pupil who fits nowhere is left out" {
  expect share_out([], 1) == [none]
  expect share_out([vacancy(1, [0], taken: 1)], 1) == [none]
}

const pupil_count = 6

// Tries every way of placing the pupils from `first` on, and returns the most that are placed.
fn most_placed(edit vacancies: List<Vacancy>, first: Int) -> Int {
  if first == pupil_count { return 0 }
  var best = most_placed(edit vacancies, first + 1)
  for class in 0..vacancies.size {
    if vacancies[class].taken == vacancies[class].places { continue }
    if not vacancies[class].pupils.has(first) { continue }
    vacancies[class].taken += 1
    best = max(best, 1 + most_placed(edit vacancies, first + 1))
    vacancies[class].taken -= 1
  }

  best
}

// Each bit of `fits` stands for a pupil.
test "it places as many as any arrangement could, and only where they fit" (
  drawn: List<(u8, u8, u8)>,
) {
  var vacancies = drawn[..min(drawn.size, 5)].map(((taken, free, fits)) => {
    pupils = List.filled_by(pupil_count, i => i).filter(pupil => (fits >> pupil) % 2 == 1)
    vacancy(Int(taken % 3 + free % 3), pupils, taken % 3)
  })

  class_of = share_out(vacancies, pupil_count)
  for class, offered in vacancies {
    expect offered.taken + class_of.count(given => given == class) <= offered.places
    for pupil, given in class_of { expect given != class or offered.pupils.has(pupil) }
  }

  expect class_of.count(given => given is not none) == most_placed(edit vacancies, 0)
}
