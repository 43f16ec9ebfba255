// The row of buttons under the print.
import icons { Icon }
import ./player
import ./timetable { seconds }
import ./workshop

pub view Toolbar() {
  <div class="toolbar">
    <Tool
      label={if player.is_playing { "Pause" } else { "Play" }}
      on.click={player.toggle_playing()}
    >
      <Icon name={if player.is_playing { icons.pause } else { icons.play }}/>
    </Tool>
    <Scrubber/>
    <Tool label="Slow motion" aria-pressed={player.is_slow} on.click={player.toggle_slow()}>
      <Icon name={icons.snail}/>
    </Tool>
  </div>
}

view Tool(label: Str, children: view(), ...button) {
  <button class="ghost icon" aria-label={label} data-tip={label} ...>children()</button>
}

view Scrubber() {
  live loop_time = workshop.built.loop_time()
  live moment = player.now % @loop_time / 10 * 10

  <div class="scrubber">
    <input
      type="range"
      aria-label="Moment in the loop"
      aria-valuetext={seconds(@moment)}
      min="0"
      max={@loop_time - 10}
      step="10"
      value={@moment}
      on.input={player.stop_at(value)}
    />
    <span id="moment" aria-hidden="true">{seconds(@moment)}</span>
  </div>
}
