// A print is made with a few inks, and a palette says what color each of them is.
pub type Ink = paper | wash | faint | line | warm | brass | cool | water | leader | glass

pub table Palette | label: Str   | colors: [Literal; 10] {
  fairground      | "Fairground" | ["#f8efdc", "#f6dfb4", "#dcc9a6", "#27304f", "#e9573f", "#f2b134", "#4fa88f", "#2380d8", "#ff8fb8", "#fffbf1"]
}

pub fn Palette.color(self, ink: Ink?) -> Literal {
  if ink is some(chosen) { @colors[Int(chosen)] } else { "none" }
}
