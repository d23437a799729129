part of renames

// What `follow` makes of a memory, for claims that compare two surveys.
pub fn followed(take known: Memory, clues: Clues) -> Memory {
  follow(edit known, clues)
  known
}

pub proof fn dates_give_no_clues(one: Map<Text, Listing>, other: Map<Text, Listing>, scope: Scope) {
  require one.keys() == other.keys()
  require every name, listing in one {
    other.get(name) is some(twin) and listing.undated() == twin.undated()
  }

  claim identical(Clues(one, scope), Clues(other, scope))
}
