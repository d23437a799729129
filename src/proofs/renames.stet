part of renames

pub proof fn dates_give_no_clues(one: Map<Text, Listing>, other: Map<Text, Listing>) {
  require one.keys() == other.keys()
  require every name, listing in one {
    other.get(name) is some(twin) and listing.undated() == twin.undated()
  }

  claim identical(clues_in(one), clues_in(other))
}
