// Ways for page tests to read the picture back.
import test_tabs { BrowserTab, css }

pub const small = "/?parts=scoop-seesaw-wheel&loop=4&crowd=shower&inks=fairground&no=5"

pub fn drawn(tab: BrowserTab, name: Str) -> Int { tab.count(css(".picture [data-name='{name}']")) }
pub fn drop_count(tab: BrowserTab) -> Int { tab.count(css(".picture .drop")) }
pub fn frame(tab: BrowserTab) -> Text? { tab.attribute(css(".picture"), "viewBox") }

pub fn drop_poses(tab: BrowserTab) -> List<Text> {
  List.filled_by(drop_count(tab), i => {
    tab.attribute(css(".drop:nth-child({i + 1})"), "transform") else panic("a drop has no pose")
  })
}
