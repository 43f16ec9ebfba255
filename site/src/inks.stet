// A print is made with a few inks, and a palette says what color each of them is.
pub table Palette | label: Str {
  fairground      | "Fairground"
}

pub table Ink | fairground: Literal {
  paper       | "#f8efdc"
  wash        | "#f7e1b8"
  hills       | "#dde3c4"
  faint       | "#d3bc94"
  line        | "#27304f"
  ground      | "#27304f"
  caption     | "#f8efdc"
  warm        | "#e9573f"
  brass       | "#f2b134"
  cool        | "#4fa88f"
  water       | "#2f8fe6"
  leader      | "#ff8fb8"
  glass       | "#fffcf4"
}

pub fn Palette.color(self, ink: Ink?) -> Literal {
  chosen = ink else return "none"
  match self {
    :fairground => chosen.fairground
  }
}
