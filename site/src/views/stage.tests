import test_tabs { BrowserTab, css, wait }
import ../helpers { load, open_page }

with test_tabs

// Whether the carpet's blue weft, which nothing else in the orchard is like, is in the sky at a
// height. Heights are in units of lift, and the near edge of the carpet is its lowest part.
fn has_carpet_at(tab: BrowserTab, lift: F64) -> Bool {
  wait(400ms)
  sky = css(".stage canvas")
  scale = tab.bounding_box(sky).height / 340.0
  List.filled_by(12, i => 200.0 + F64(i) * 2.0).any(x => {
    color = tab.color_at(sky, x * scale, (312.0 - lift * 0.42) * scale)
    color.b > color.r + 40 and color.b > color.g + 40
  })
}

test "the carpet hovers as high as its lift" {
  tab = open_page()
  load(tab, "Plain weave")
  expect has_carpet_at(tab, 216.0 + 25.0) and not has_carpet_at(tab, 216.0 - 25.0)
  tab.click("Thread 2: Red")
  expect has_carpet_at(tab, 324.0 + 25.0) and not has_carpet_at(tab, 324.0 - 25.0)
}
