// Shares pupils out among classes. Both are just positions in the caller's lists.

pub data Vacancy {
  taken: Int,  // the places that already have a pairing
  places: Int,
  pupils: List<Int>,  // those who would fit
}

// Gives each pupil a class, or none. It places as many pupils as can be placed. Within that, every
// class gets a first pen pal before any gets a second, and earlier classes go first.
pub fn share_out(vacancies: [Vacancy], pupil_count: Int) -> List<Int?> {
  var class_of = List<Int?>.filled(pupil_count, none)
  var is_stuck = List.filled(vacancies.size, false)
  most_places = vacancies.map(vacancy => vacancy.places).max() else 0
  for place in 0..most_places {
    for class, vacancy in vacancies {
      if is_stuck[class] or not (vacancy.taken <= place < vacancy.places) { continue }
      var asked = Set<Int>()
      is_stuck[class] = not find_pupil(vacancies, class, edit class_of, edit asked)
    }
  }

  class_of
}

// Finds one more pupil for the class. If all that fit are spoken for, it takes one from a class
// that can find another in the same way.
// allow(may-not-terminate): each call adds a class to `asked`, and none is asked twice.
fn find_pupil(
  vacancies: [Vacancy],
  class: Int,
  edit class_of: List<Int?>,
  edit asked: Set<Int>,
) -> Bool {
  _ = asked.add(class)
  if vacancies[class].pupils.first_where(pupil => class_of[pupil] is none) is some(free) {
    class_of[free] = class
    return true
  }

  for pupil in vacancies[class].pupils {
    holder = class_of[pupil] else continue
    if not asked.has(holder) and find_pupil(vacancies, holder, edit class_of, edit asked) {
      class_of[pupil] = class
      return true
    }
  }

  false
}
