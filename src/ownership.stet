// Which jobs have ever had some contents, as a scan, as a milling file or with no proper name.
//
// There are two ways to count. A note or a picture counts when a renamed folder is followed, and
// doesn't when jobs are related.
import ./history { History, View }
import ./labels { Stage }
import ./listing { Digest }

// A scan or a milling file is for one patient's mouth, where a design could be a stock shape.
pub fn identifies_job(stage: Stage) -> Bool { stage is :scan | :milling }

pub fn scans_and_millings(view: View) -> List<Digest> {
  claim every digest: Digest { result.has(digest) == has_scan_or_milling(view, digest) }

  view.files.filter_map(file => if identifies_job(file.label.stage) { file.digest } else { none })
}

// What a renamed folder is followed by. Every file without a proper name counts, even a note.
pub fn contents_with_notes(history: History) -> List<Digest> {
  claim every digest: Digest { result.has(digest) == had_with_notes(history, digest) }

  history.unnamed_stamps.keys() + history.views.flat_map(view => scans_and_millings(view))
}

// What relates two jobs. A file without a proper name counts unless it's a note or a picture.
pub fn contents_without_notes(history: History) -> List<Digest> {
  claim every digest: Digest { result.has(digest) == had_without_notes(history, digest) }

  history.views.flat_map(view => {
    scans_and_millings(view) + view.unnamed.filter_map(file => {
      if labels.is_paperwork(file.path) { none } else { file.digest }
    })
  })
}

// The jobs that have ever had each contents.
pub type Owners = Map<Digest, Set<Text>>

pub fn add_owner(edit owners: Owners, name: Text, digests: [Digest]) {
  claim every digest: Digest {
    every other: Text {
      is_owner(owners, digest, other)
        == (is_owner(old owners, digest, other) or (other == name and digests.has(digest)))
    }
  }

  for at, seen in digests {
    invariant every digest: Digest {
      every other: Text {
        is_owner(owners, digest, other)
          == (is_owner(old owners, digest, other) or (other == name and digests[..at].has(digest)))
      }
    }

    _ = owners.get_or_insert(seen, Set()).add(name)
  }
}

pub spec fn is_owner(owners: Owners, digest: Digest, name: Text) -> Bool {
  owners.get(digest) is some(names) and names.has(name)
}

pub spec fn has_scan_or_milling(view: View, digest: Digest) -> Bool {
  any file in view.files {
    file.digest == digest and file.label.stage is :scan | :milling
  }
}

pub spec fn had_with_notes(history: History, digest: Digest) -> Bool {
  history.unnamed_stamps.has(digest)
    or any view in history.views { has_scan_or_milling(view, digest) }
}

pub spec fn had_without_notes(history: History, digest: Digest) -> Bool {
  any view in history.views {
    has_scan_or_milling(view, digest)
      or any file in view.unnamed { file.digest == digest and not labels.is_paperwork(file.path) }
  }
}
