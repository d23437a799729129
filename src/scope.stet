// Which jobs a survey covers. It says nothing of any other, not even that it's gone.

// `unopened` has the other job folders that are there.
pub type Scope = all_jobs | one_job(name: Text, unopened: List<Text>)

pub fn Scope.covers(self, job: Str) -> Bool {
  match self {
    :all_jobs => true
    :one_job(name, _) => job == name
  }
}

pub fn Scope.unopened(self) -> [Text] {
  match self {
    :all_jobs => []
    :one_job(_, unopened) => unopened
  }
}
