// A print is made with a few inks, and a palette says what color each of them is.
pub table Palette | label: Str {
  fairground      | "Fairground"
  midnight        | "Midnight"
  blueprint       | "Blueprint"
  sherbet         | "Sherbet"
}

pub table Ink | fairground: Literal | midnight: Literal | blueprint: Literal | sherbet: Literal {
  paper       | "#f8efdc"           | "#141a38"         | "#1c4f9c"          | "#f6f1ea"
  wash        | "#f7e1b8"           | "#222a58"         | "#235aab"          | "#fbd9d9"
  hills       | "#dde3c4"           | "#1b2c4c"         | "#1a488f"          | "#d9e0f2"
  faint       | "#d3bc94"           | "#3b4680"         | "#4a7cc6"          | "#b5bde0"
  line        | "#27304f"           | "#cfcbf7"         | "#f0f6ff"          | "#2338a8"
  ground      | "#27304f"           | "#090c20"         | "#143a75"          | "#2338a8"
  caption     | "#f8efdc"           | "#f3dfae"         | "#f0f6ff"          | "#f6f1ea"
  warm        | "#e9573f"           | "#d63f74"         | "#3f78cc"          | "#ff6f91"
  brass       | "#f2b134"           | "#c9822b"         | "#143a75"          | "#ffc4cf"
  cool        | "#4fa88f"           | "#5f4fd1"         | "#2b63b5"          | "#8fa3ec"
  water       | "#2f8fe6"           | "#5fe6ff"         | "#8fe3ff"          | "#3a57e8"
  leader      | "#ff8fb8"           | "#fff27a"         | "#ffd34e"          | "#ffd21f"
  glass       | "#fffcf4"           | "#2b3470"         | "#1c4f9c"          | "#fffdfa"
}

pub fn Palette.color(self, ink: Ink?) -> Literal {
  chosen = ink else return "none"
  match self {
    :fairground => chosen.fairground
    :midnight => chosen.midnight
    :blueprint => chosen.blueprint
    :sherbet => chosen.sherbet
  }
}
