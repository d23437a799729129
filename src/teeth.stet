// Tooth numbers, and the sets of them that a crown or a bridge covers.

pub type Tooth = Int where 1 <= it <= 85

// In rising order, with no tooth twice.
pub type Teeth = List<Tooth> where it.size > 0

pub type Numbering = fdi | universal

pub type Jaw = upper | lower

// Each arch lists its teeth from one side of the mouth to the other. Upper and lower take turns.
const fdi_arches: List<List<Tooth>> = [
  [18, 17, 16, 15, 14, 13, 12, 11, 21, 22, 23, 24, 25, 26, 27, 28],
  [48, 47, 46, 45, 44, 43, 42, 41, 31, 32, 33, 34, 35, 36, 37, 38],
  [55, 54, 53, 52, 51, 61, 62, 63, 64, 65],
  [85, 84, 83, 82, 81, 71, 72, 73, 74, 75],
]

const universal_arches: List<List<Tooth>> = [
  [1, 2, 3, 4, 5, 6, 7, 8, 9, 10, 11, 12, 13, 14, 15, 16],
  [17, 18, 19, 20, 21, 22, 23, 24, 25, 26, 27, 28, 29, 30, 31, 32],
]

fn arches(numbering: Numbering) -> [List<Tooth>] {
  match numbering {
    :fdi => fdi_arches
    :universal => universal_arches
  }
}

pub fn of_jaw(numbering: Numbering, jaw: Jaw) -> Teeth {
  arches(numbering).chunks(2).map(pair => copy pair[Int(jaw)]).join([]).sorted()
}

// Returns both ends and the teeth between them, or none unless they're teeth of one arch.
pub fn span(numbering: Numbering, from: Int, to: Int) -> List<Tooth>? {
  for arch in arches(numbering) {
    first = arch.find_where(tooth => tooth == from) else continue
    last = arch.find_where(tooth => tooth == to) else continue
    return copy arch[min(first, last)..max(first, last) + 1]
  }

  none
}

pub fn overlap(some_teeth: [Tooth], others: [Tooth]) -> Bool {
  claim result == any tooth in some_teeth { others.has(tooth) }

  some_teeth.any(tooth => others.has(tooth))
}

expect span(:fdi, 14, 14) == [14]
expect span(:fdi, 12, 22) == [12, 11, 21, 22]
expect span(:fdi, 31, 42) == [42, 41, 31]
expect span(:fdi, 14, 44) is none
expect span(:fdi, 19, 19) is none
expect span(:universal, 18, 21) == [18, 19, 20, 21]
expect span(:universal, 16, 17) is none
