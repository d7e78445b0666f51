// Builds small projects for the rules' tests.
import ./need { Amount, Need }
import ./parts { Design, Length, Part, Tokens }
import ./project { Project }

// In the usual box, a punchboard holds four rows of four, and has 37 mm left at the end of each.
pub const hex_tile = Design.tokens(Tokens { shape: :hexagon, width: 52 })

pub fn coin_of(width: Length) -> Design { :tokens(Tokens { width }) }

// Each line has a design, and how many of it every player count needs.
pub fn with_parts(lines: [(Design, Amount)]) -> Project {
  var project = Project { title: "Sample", designer: "Ada", email: "ada@example.com" }
  for (design, shared) in lines {
    id = project.unused_id()
    project.parts.push(Part { id, name: "Part {id}", design, need: Need { shared } })
  }

  project
}
