import icons { Icon }
import ./drizzle { Crowd }
import ./inks { Ink, Palette }
import ./loop_length { LoopLength }
import ./parts_tray { PartsTray }
import ./print_shape { PrintShape }
import ./workshop

pub view Controls() {
  <div class="controls">
    <div class="pair">
      <button
        class="primary"
        data-tip="Lay the same parts out another way"
        on.click={workshop.regrow()}
      >
        <Icon name={icons.sprout}/>"Regrow"
      </button>
      <button data-tip="Pick everything at random" on.click={workshop.surprise()}>
        <Icon name={icons.dices}/>"Surprise me"
      </button>
    </div>
    <PartsTray/>
    <Length/>
    <Crowding/>
    <Inks/>
    <ShapePicker/>
  </div>
}

view Length() {
  <section>
    <header>
      <h2>"Loop length"</h2>
      <p id="loop-note">"{workshop.chosen.length.text()} seconds"</p>
    </header>
    <input
      type="range"
      aria-label="Loop length"
      min="2"
      max="8"
      step="0.5"
      value={workshop.chosen.length.text()}
      on.input={if LoopLength.read(value) is some(length) { workshop.set_loop(length) }}
    />
  </section>
}

view Crowding() {
  <section>
    <header>
      <h2>"Crowding"</h2>
      <p id="crowd-note">
        "{workshop.built.drizzle.rhythm.size.with_noun("drop", "drops")} in each loop"
      </p>
    </header>
    <div class="segmented" role="group" aria-label="Crowding">
      for crowd in Crowd.all {
        <button aria-pressed={crowd == workshop.chosen.crowd} on.click={workshop.set_crowd(crowd)}>
          {crowd.label}
        </button>
      }
    </div>
  </section>
}

view Inks() {
  <section>
    <header>
      <h2>"Inks"</h2>
      <p>{workshop.chosen.palette.label}</p>
    </header>
    <div class="swatches" role="group" aria-label="Inks">
      for palette in Palette.all {
        <button
          class="plain"
          aria-label={palette.label}
          aria-pressed={palette == workshop.chosen.palette}
          on.click={workshop.set_palette(palette)}
        >
          <Swatch palette={palette}/>
        </button>
      }
    </div>
  </section>
}

view Swatch(palette: Palette) {
  <svg viewBox="0 0 78 36" aria-hidden="true" style.background-color={palette.color(:paper)}>
    for i, ink in [Ink.warm, :brass, :cool, :water] key i {
      <circle
        cx={18 + 14 * i}
        cy="18"
        r="9"
        fill={palette.color(ink)}
        stroke={palette.color(:line)}
      />
    }
  </svg>
}

view ShapePicker() {
  <section>
    <header>
      <h2>"Shape"</h2>
      <p id="shape-note">{workshop.shape.proportions}</p>
    </header>
    <div class="segmented" role="group" aria-label="Shape">
      for shape in PrintShape.all {
        <button aria-pressed={shape == workshop.shape} on.click={workshop.set_shape(shape)}>
          {shape.label}
        </button>
      }
    </div>
  </section>
}
