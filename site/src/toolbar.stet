// The row of buttons under the print.
import browser
import icons { Icon }
import router
import widgets/toasts
import ./chimes
import ./filming
import ./player
import ./poster
import ./time_text { rounded_seconds }
import ./workshop

var has_full_screen = document.supports("fullscreenEnabled") and document.fullscreen_enabled

action fill_screen() {
  skip if running

  print = document.query_selector(".print") else return
  await print.request_fullscreen() catch _ {
    toasts.show("This browser wouldn’t go full screen.", kind: :error)
  }
}

// The design is drawn from the router's address. The browser's own can be half a second behind it.
action copy_link() {
  restart if running

  if await Clipboard.write(window.origin + router.url) {
    toasts.show("Link copied.", kind: :success)
  } else {
    toasts.show("This browser wouldn’t copy it. The address bar has the same link.", kind: :error)
  }
}

fn save_print() {
  print = poster.svg(workshop.chosen, workshop.built)
  Files.download(File([print], workshop.chosen.file_name("svg"), type: "image/svg+xml"))
}

pub view Toolbar() {
  <div class="toolbar">
    <Tool
      label={if player.is_playing { "Pause" } else { "Play" }}
      on.click={player.toggle_playing()}
    >
      <Icon name={if player.is_playing { icons.pause } else { icons.play }}/>
    </Tool>
    <Scrubber/>
    <Tool label="Slow motion" aria-pressed={player.is_slow} on.click={player.toggle_slow()}>
      <Icon name={icons.snail}/>
    </Tool>
    <Tool label="Sound" aria-pressed={chimes.is_on} on.click={chimes.toggle()}>
      <Icon name={if chimes.is_on { icons.volume_2 } else { icons.volume_x }}/>
    </Tool>
    if @has_full_screen {
      <Tool label="Full screen" on.click={fill_screen()}><Icon name={icons.expand}/></Tool>
    }
    <button class="ghost" on.click={copy_link()}><Icon name={icons.link}/>"Copy link"</button>
    <button class="ghost" data-tip="An SVG file that moves" on.click={save_print()}>
      <Icon name={icons.download}/>"Save print"
    </button>
    <button
      id="save-gif"
      class="ghost"
      data-tip="One loop, ready to post"
      aria-disabled={filming.is_busy}
      on.click={filming.save_gif()}
    >
      <Icon name={icons.film}/>"Save GIF"
    </button>
    if filming.is_busy { <GifProgress/> }
  </div>
}

view GifProgress() {
  fn cancel() {
    filming.cancel()
    Window.focus("save-gif")
  }

  <div class="gif-progress">
    <label for="gif-progress">"Making the GIF"</label>
    <progress id="gif-progress" max="100" value={filming.percent_done}></progress>
    <button class="ghost" on.click={cancel()}>"Cancel"</button>
  </div>
}

view Tool(label: Str, children: view(), ...button) {
  <button class="ghost icon" aria-label={label} data-tip={label} ...>children()</button>
}

view Scrubber() {
  live loop_time = workshop.built.loop_time()
  live moment = player.now % @loop_time / 10 * 10

  <div class="scrubber">
    <input
      type="range"
      aria-label="Moment in the loop"
      aria-valuetext={rounded_seconds(@moment)}
      min="0"
      max={@loop_time - 10}
      step="10"
      value={@moment}
      on.input={player.stop_at(value)}
    />
    <span id="moment" aria-hidden="true">{rounded_seconds(@moment)}</span>
  </div>
}
