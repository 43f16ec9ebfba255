import ./layout { lay_out }
import ./machine { Machine }
import ./picture { Picture }
import ./scene

live built =
  Machine(lay_out([:scoop, :wheel, :seesaw, :screw, :umbrella, :wheel, :boot], 1), 4, :shower)

view Page() {
  <main>
    <Picture
      machine={@built}
      figures={scene.figures(@built, :shower, 1)}
      palette={:fairground}
      label="A drizzle machine"
    />
  </main>
}
