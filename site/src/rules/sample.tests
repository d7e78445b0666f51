// Builds small projects for the rules' tests.
import ./need { Amount, Need }
import ./parts { Design, Part }
import ./project { Project }

// Each line has a design, and how many of it every player count needs.
pub fn with_parts(lines: [(Design, Amount)]) -> Project {
  var project = Project { title: "Sample", designer: "Ada", email: "ada@example.com" }
  for (design, shared) in lines {
    id = project.unused_id()
    project.parts.push(Part { id, name: "Part {id}", design, need: Need { shared } })
  }

  project
}
