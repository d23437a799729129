fn runs(pattern: Str, path: Str) -> List<Text> {
  (before, some(after)) = pattern.cut_text(`{teeth}`) else panic("{pattern} has no teeth")
  TeethPattern { before: Wildcard(before), after: Wildcard(after) }.fitting_runs(path)
}

test "a wildcard matches the whole path, and its stars cross slashes" {
  expect Wildcard("old/*").matches(each("old/a.stl", "OLD/1/2.stl"))
  expect not Wildcard("old/*").matches(each("old", "bold/a.stl", "1/old/a.stl"))
  expect Wildcard("*-UpperJaw.*").matches(each("-upperjaw.", "scans/00012-UPPERJAW.stl"))
}

test "only a star is special, and only A-Z are folded" {
  expect Wildcard(`[a]?\{b}`).matches(`[A]?\{B}`)
  expect not Wildcard("?.stl").matches("a.stl")
  expect not Wildcard("É*").matches("é.stl")
}

test "teeth are a whole run, and never part of one" {
  expect runs(`*-{teeth}.nc`, "00012-14-16.nc") == ["14-16"]
  expect runs(`*-{teeth}.nc`, each("14-16.nc", "v2-14.nc", "a-114.nc", "a-.nc")) == []
  expect runs(`a-{teeth}-*`, "a-14-16.nc") == []
  expect runs(`*{teeth}*`, "#3 – #5, 7+8.nc") == ["3 – #5, 7+8"]
}

test "a letter, a dot, a slash or a longer number ends a run" {
  expect runs(`*{teeth}*`, "14{each("b", "-é-", ".", "/", "-003-")}16") == ["14", "16"]
  expect runs(`*-{teeth}-*_cad.stl`, "2027-01-04_00013-003-35-37-bridge_cad.stl") == ["35-37"]
}

// The rest compares the patterns with a plain version, which tries every way to match.
table Symbol | char: Char {
  star       | '*'
  one        | '1'
  four       | '4'
  dash       | '-'
  letter     | 'a'
  capital    | 'A'
  accented   | 'é'
  dot        | '.'
  slash      | '/'
}

type Piece = List<Symbol> where it.size <= 3

fn spelled(symbols: [Symbol]) -> Text { symbols.map(symbol => "{symbol.char}").join("") }

fn plainly_matches(pattern: [Symbol], path: [Symbol]) -> Bool {
  first = pattern.first() else return path.is_empty()
  if first is :star {
    return plainly_matches(pattern[1..], path)
      or (path.size > 0 and plainly_matches(pattern, path[1..]))
  }

  path.first()?.char.lower_ascii() == first.char.lower_ascii()
    and plainly_matches(pattern[1..], path[1..])
}

fn is_digit_at(path: [Symbol], at: Int) -> Bool { path.get(at) is some(:one | :four) }

// Whether these are whole numbers of one or two digits, with nothing between that ends a run.
fn is_stretch(path: [Symbol], start: Int, end: Int) -> Bool {
  is_digit_at(path, start)
    and is_digit_at(path, end - 1)
    and not is_digit_at(path, start - 1)
    and not is_digit_at(path, end)
    and path[start..end].all(symbol => symbol is :one | :four | :dash | :star)
    and path[start..end].split_where(symbol => symbol is :dash | :star).all(n => n.size <= 2)
}

fn plain_runs(before: [Symbol], after: [Symbol], path: [Symbol]) -> List<Text> {
  var stretches = List<(Int, Int)>()
  for end in 1..=path.size {
    for start in 0..end {
      if is_stretch(path, start, end) { stretches.push((start, end)) }
    }
  }

  stretches.filter_map(((start, end)) => {
    is_whole = stretches.count(((from, to)) => from <= start and end <= to) == 1
    fits = plainly_matches(before, path[..start]) and plainly_matches(after, path[end..])
    if is_whole and fits { spelled(path[start..end]) } else { none }
  })
}

test "a wildcard matches just if there's some way to" {
  var pattern = List<Symbol>(), path = List<Symbol>()
  for _ in 0..each(0..=5) { pattern.push(each(Symbol.star, :letter, :dot)) }
  for size in 0..=4 {
    for bits in 0..1 << size {
      path = List.filled_by(size, at => if (bits >> at) & 1 == 1 { :capital } else { :dot })
      expect Wildcard(spelled(pattern)).matches(spelled(path)) == plainly_matches(pattern, path)
    }
  }
}

test "the runs that fit are those of the plain version" (
  before: Piece,
  after: Piece,
  pieces: (Piece, Piece, Piece),
) {
  path = pieces.0 + before + pieces.1 + after + pieces.2
  stars: List<Symbol> = [:star]
  for (left, right) in [(stars, stars), (stars + before, after + stars), (before, after)] {
    expect runs(spelled(left) + `{teeth}` + spelled(right), spelled(path))
      == plain_runs(left, right, path)
  }
}
