import ./music { Singer }

// The six singers, in the order that they join. Their initials mark their notes on the board.
pub table Character | called: Str | color: Literal {
  alba              | "Alba"      | "#ffb38a"
  bruno             | "Bruno"     | "#7cc4ff"
  clio              | "Clio"      | "#f59ac4"
  dario             | "Dario"     | "#6fe0c0"
  edda              | "Edda"      | "#b9a0ff"
  finn              | "Finn"      | "#c5e478"
}

pub fn character(singer: Singer) -> Character { Character.all[singer] }
pub fn name_of(singer: Singer) -> Text { character(singer).called }
pub fn color_of(singer: Singer) -> Literal { character(singer).color }
