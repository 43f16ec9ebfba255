// The controls that choose a machine's parts.
import icons { Icon }
import extra/sortable { Sortable }
import widgets/menus
import ./layout { fewest_parts, most_parts }
import ./picture { Thumbnail }
import ./station { Kind }
import ./time_text { rounded_seconds }
import ./workshop

data Tile { id: Text, position: Size, kind: Kind }

fn tiles(parts: [Kind], tags: [Int]) -> List<Tile> {
  List.filled_by(parts.size, position => {
    kind = parts[position]
    Tile { id: "{kind.name}-{tags[position]}", position, kind }
  })
}

// The shelf comes first, so that it stays under the pointer as the tiles grow a new row.
pub view PartsTray() {
  <Shelf/>
  <Tiles/>
}

view Shelf() {
  live is_full = workshop.parts.size == most_parts

  <section>
    <header>
      <h2>"Add a part"</h2>
      <p id="room-note">
        if @is_full {
          "The machine is full"
        } else {
          "Room for {most_parts - workshop.parts.size} more"
        }
      </p>
    </header>
    <div class="shelf">
      for kind in Kind.all {
        <button
          class="plain"
          aria-label="Add {kind.label}"
          data-tip="{kind.label}: holds a drop for {rounded_seconds(kind.delay)}"
          disabled={@is_full}
          on.click={workshop.add(kind)}
        >
          <Thumbnail kind={kind} palette={workshop.chosen.palette}/>
        </button>
      }
    </div>
  </section>
}

view Tiles() {
  // Two scoops are alike in a design, so each place has a tag that goes along when its tile is
  // moved. That keeps the tile's id, and so its focus.
  var tags = List.filled_by(most_parts, position => position)

  fn move(from: Size, to: Size) {
    tag = @tags.remove(from)
    @tags.insert(to, tag)
    workshop.move(from, to)
  }

  <section>
    <header>
      <h2>"Your parts"</h2>
      <p>"Press one to swap or remove it"</p>
    </header>
    <Sortable
      class="tiles"
      items={tiles(workshop.parts, @tags)}
      id={tile => tile.id}
      name={tile => tile.kind.label}
      label="Parts"
      flow={:across}
      on.move={move(value.from.index, value.to.index)}
    >
      view row(tile) {
        <menus.Menu
          id="part-{tile.position}"
          class="plain tile"
          aria-label="Part {tile.position + 1}: {tile.kind.label}"
        >
          view label() {
            <Thumbnail kind={tile.kind} palette={workshop.chosen.palette}/>
            <span><b>"{tile.position + 1}"</b>" {tile.kind.label}"</span>
          }
          <SwapChoices position={tile.position}/>
        </menus.Menu>
      }
    </Sortable>
  </section>
}

view SwapChoices(position: Size) {
  // The tile is replaced, so the focus has to be given to the one that takes its place.
  fn refocus() {
    Window.focus("part-{min(position, workshop.parts.size - 1)}")
  }

  for kind in Kind.all {
    <menus.RadioItem
      checked={workshop.parts.get(position) == kind}
      on.click={
        workshop.swap(position, kind)
        refocus()
      }
    >
      <Thumbnail kind={kind} palette={workshop.chosen.palette}/>
      {kind.label}
    </menus.RadioItem>
  }
  <hr/>
  <menus.MenuItem
    disabled={workshop.parts.size == fewest_parts}
    on.click={
      workshop.remove(position)
      refocus()
    }
  >
    <Icon name={icons.trash}/>
    if workshop.parts.size == fewest_parts {
      "A machine needs {fewest_parts} parts"
    } else {
      "Remove"
    }
  </menus.MenuItem>
}
