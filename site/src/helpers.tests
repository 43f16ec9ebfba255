// What several files' tests share: their inputs, and ways to read the picture back.
import test_tabs { BoundingBox, BrowserTab, css }
import ./design { Design }
import ./figure { Figure }
import ./layout { lay_out }
import ./loop_length { LoopLength }
import ./machine { Machine }
import ./print_shape { PrintShape }
import ./svg_file { numbers }

pub const small = "/?parts=scoop-seesaw-wheel&loop=4&crowd=shower&inks=fairground&no=5"

pub fn each_length() -> LoopLength { LoopLength { beats: each(4..=16) } }
pub fn each_shape() -> PrintShape { PrintShape.all[each(0..PrintShape.all.size)] }

// The fitting rules apply to every shape but Classic, including any that's added.
pub const fitted_shapes: List<PrintShape> = PrintShape.all.filter(shape => shape != :classic)
pub fn each_fitted_shape() -> PrintShape { fitted_shapes[each(0..fitted_shapes.size)] }

pub fn read_link(link: Str) -> Design {
  fields = link.replace("?", "")
  design.from_link(name => {
    Text(
      fields.split('&').list().filter_map(field => field.strip_prefix("{name}=")).first() else ""
    )
  })
}

pub fn machine_of(chosen: Design) -> Machine {
  Machine(lay_out(chosen.parts, chosen.seed, chosen.shape), chosen.length, chosen.crowd)
}

pub fn still_paths(figure: Figure) -> List<Text> {
  figure.pieces[0].shapes.map(shape => shape.path)
}

pub fn drawn(tab: BrowserTab, name: Str) -> Int { tab.count(css(".picture [data-name='{name}']")) }
pub fn drop_count(tab: BrowserTab) -> Int { tab.count(css(".picture .drop")) }
pub fn frame(tab: BrowserTab) -> Text? { tab.attribute(css(".picture"), "viewBox") }

pub fn drop_poses(tab: BrowserTab) -> List<Text> {
  List.filled_by(drop_count(tab), i => {
    tab.attribute(css(".drop:nth-child({i + 1})"), "transform") else panic("a drop has no pose")
  })
}

// This is spelled out, so that a slip in print_shape.stet can't change it too.
pub table ratio_of(shape: PrintShape) -> F64 {
  :classic => 6.0 / 5.0
  :square  => 1.0
  :tall    => 9.0 / 16.0
  :wide    => 16.0 / 9.0
}

pub fn has_ratio(view_box: Str, shape: PrintShape) -> Bool {
  [_, _, width, height] = numbers(view_box) else panic("not a view box")
  (width / height - ratio_of(shape)).abs() < 0.001
}

pub fn shows_shape(tab: BrowserTab, shape: PrintShape) -> Bool {
  box = tab.bounding_box(css(".picture"))
  has_ratio(frame(tab) else "", shape)
    and (box.width / box.height - ratio_of(shape)).abs() < 0.001
    and tab.texts(css("[aria-label=Shape] [aria-pressed=true]")) == [shape.label]
}

pub fn is_inside(inner: BoundingBox, outer: BoundingBox, margin: F64 = 0.0) -> Bool {
  outer.x + margin <= inner.x
    and inner.x + inner.width + margin <= outer.x + outer.width
    and outer.y <= inner.y
    and inner.y + inner.height <= outer.y + outer.height
}
