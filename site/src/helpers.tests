// What several files' tests share, which is mostly ways to read the picture back.
import test_tabs { BrowserTab, css }
import ./design { Design }
import ./figure { Figure }
import ./loop_length { LoopLength }
import ./print_shape { PrintShape }

pub const small = "/?parts=scoop-seesaw-wheel&loop=4&crowd=shower&inks=fairground&no=5"

pub fn each_length() -> LoopLength { LoopLength { beats: each(4..=16) } }
pub fn each_shape() -> PrintShape { PrintShape.all[each(0..PrintShape.all.size)] }

pub fn read_link(link: Str) -> Design {
  fields = link.replace("?", "")
  design.from_link(name => {
    Text(
      fields.split('&').list().filter_map(field => field.strip_prefix("{name}=")).first() else ""
    )
  })
}

pub fn still_paths(figure: Figure) -> List<Text> { figure.pieces[0].shapes.map(shape => shape.path) }

pub fn drawn(tab: BrowserTab, name: Str) -> Int { tab.count(css(".picture [data-name='{name}']")) }
pub fn drop_count(tab: BrowserTab) -> Int { tab.count(css(".picture .drop")) }
pub fn frame(tab: BrowserTab) -> Text? { tab.attribute(css(".picture"), "viewBox") }

pub fn drop_poses(tab: BrowserTab) -> List<Text> {
  List.filled_by(drop_count(tab), i => {
    tab.attribute(css(".drop:nth-child({i + 1})"), "transform") else panic("a drop has no pose")
  })
}
