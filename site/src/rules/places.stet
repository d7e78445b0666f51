// The page's steps, and the places in them that a finding can point to.

pub table Step | label: Str {
  parts        | "Parts"
  sheets       | "Sheets"
  box          | "Box"
  request      | "Request"
}

// Where on the page a finding can be seen. Each case's name is the id of an element.
pub table Place | step: Step {
  title         | :parts
  parts         | :parts
  colors        | :parts
  sheets        | :sheets
  box           | :box
  boards        | :box
  packed_height | :box
  designer      | :request
  email         | :request
  print_runs    | :request
}
