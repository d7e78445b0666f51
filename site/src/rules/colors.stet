// The names of the player colors, which a factory has to be able to tell apart.
import unicode
import ./bounds
import ./need { most_players }

pub type ColorCount = Int where bounds.color_count.least <= it <= bounds.color_count.most

// There's one for every color that a game could have, so a name is kept while it's out of use.
pub type ColorNames = [Text; most_players]

pub const first_names: ColorNames = [
  "Red",
  "Blue",
  "Green",
  "Yellow",
  "Black",
  "White",
  "Orange",
  "Purple",
  "Pink",
  "Brown",
  "Gray",
  "Teal",
]

// What the specification calls the pieces that have no player's color.
pub const neutral = "Neutral"

pub type Fault = blank | called_neutral | same_as(earlier: Size)

// `position` counts from 0.
pub data Misnamed { position: Size, fault: Fault }

// Of two colors with one name, it's the later that's misnamed.
pub fn misnamed(names: [Text]) -> List<Misnamed> {
  claim result.is_empty() == are_clear(names)

  var found = List<Misnamed>()
  for position in 0..names.size {
    if fault_at(position, names) is some(fault) { found.push(Misnamed { position, fault }) }
  }

  found
}

fn fault_at(position: Size, names: [Text]) -> Fault? {
  if names[position].is_blank() { return Fault.blank }
  key = unicode.name_key(names[position])
  if key == unicode.name_key(neutral) { return Fault.called_neutral }
  Fault.same_as(try names[..position].find_where(other => unicode.name_key(other) == key))
}

// No name is blank, is Neutral or is another's, whatever their capitals and outer spaces.
pub spec fn are_clear(names: [Text]) -> Bool {
  every i, name in names {
    not name.is_blank()
      and unicode.name_key(name) != unicode.name_key("Neutral")
      and (every earlier in 0..i { unicode.name_key(names[earlier]) != unicode.name_key(name) })
  }
}
