// What one survey found in one job's folder. Paths are relative to that folder. Here and in a
// history, a file's path may be an alias, so use `aliases.path_of` to show it or take it apart.
import ./aliases
import ./dates { Stamp }
import ./labels { Label }

pub type Digest = [u8; 32]

// A file whose contents were read whole.
pub data Sighting { path: Text, label: Label, digest: Digest, stamp: Stamp }

// A file or a folder that may matter, but whose contents aren't known. With no label, it may hold
// any stage of any tooth.
pub data Gap { path: Text, label: Label?, problem: Text }

// A file that's taken to be no part of any crown.
pub data Skipped { path: Text, reason: Text }

pub data Contents { digest: Digest, stamp: Stamp }

pub data Listing {
  sightings: List<Sighting> = [],
  gaps: List<Gap> = [],
  skipped: List<Skipped> = [],

  // The files that are skipped or have no clear teeth, with their contents if they could be read.
  // Each is also among the gaps or the skipped.
  unnamed: Map<Text, Contents?> = Map(),
}

pub data UndatedFile { path: Text, label: Label, digest: Digest }

// What a listing says of the properly named files and the gaps, for code that no date may sway.
pub data Undated { files: List<UndatedFile>, gaps: List<Gap> }

pub fn Listing.undated(self) -> Undated {
  Undated {
    files: @sightings.map(file => UndatedFile {
      path: file.path,
      label: file.label,
      digest: file.digest,
    }),
    gaps: @gaps,
  }
}

// Whether `path` is `place` or lies below it. The job's own folder is "".
pub fn is_within(path: Str, place: Str) -> Bool {
  rest = path.strip_prefix(place) else return false
  place == "" or rest == "" or rest.starts_with("/")
}

expect is_within("scans/14.stl", each("", "scans", "scans/14.stl"))
expect not is_within("scans/14.stl", each("scan", "scans/14", "14.stl"))

const partial_endings = [".part", ".partial", ".crdownload"]

// If the path is that of an unfinished download, this is what comes before its ending.
pub fn finished_name(path: Str) -> Str? {
  for ending in partial_endings {
    if aliases.path_of(path).strip_suffix(ending) is some(name) { return name }
  }

  none
}

// Whether `partial` is `path` with such an ending, after its extension or in place of it.
pub fn is_partial_of(partial: Str, path: Str) -> Bool {
  name = finished_name(partial) else return false
  whole = aliases.path_of(path)
  name == whole or name == whole.cut_last('.').0
}

expect is_partial_of(each("a.nc.part", "a.partial", aliases.of("a.nc.crdownload", none)), "a.nc")
expect not is_partial_of(each("a.nc", "a.stl.part", "b/a.nc.part"), "a.nc")
