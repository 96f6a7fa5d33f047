import shading { Vec2, vec2 }
import test_tabs { BrowserTab, TestColor, css, open_blank_tab, open_tab, wait }
import ./art/shapes { slant }

with test_tabs

const width = 800
const height = 500

fn open_plain() -> BrowserTab {
  tab = open_blank_tab()
  tab.add_gpu()
  tab.resize(width, height)
  tab.visit("/")
  wait(50ms)
  tab
}

// The color that's `up` meters above a place on the plain.
fn color_over(tab: BrowserTab, at: Vec2, up: F32 = 0) -> TestColor {
  var twin = Camera(plain.lookout)
  twin.resize(F64(width), F64(height))
  view = twin.view()
  pixel = (at * slant - vec2(0, up) - view.top_left) * (F32(height) / view.size.y)
  tab.color_at(css("canvas"), pixel.x, pixel.y)
}

test "a den has red earth, a dark burrow and a green tree" {
  tab = open_plain()
  den = World(1).packs.map(pack => pack.den).min_by(den => (den.at - plain.lookout).length())
    else panic("no dens")
  earth = color_over(tab, den.at)
  expect earth.r > earth.g + 30 and earth.g > earth.b
  expect color_over(tab, den.burrow).r < 70
  leaves = color_over(tab, den.tree.at + vec2(0.9, 0), up: 5 * den.tree.scale)
  expect leaves.g > leaves.r
}

test "a browser with no GPU is told so" {
  expect open_tab("/").is_visible("This page needs WebGPU.")
}

test "sleeping dogs are drawn where they lie, with white tips to their tails" {
  tab = open_plain()
  pack =
    World(1).packs.min_by(pack => (pack.den.at - plain.lookout).length()) else panic("no packs")
  alpha = pack.dogs[0]
  ear = color_over(
    tab,
    alpha.body.at + vec2(alpha.body.facing * 0.62, 0) * alpha.size,
    up: 0.4 * alpha.size,
  )
  expect ear.r < 90
  tail = color_over(
    tab,
    alpha.body.at - vec2(alpha.body.facing * 0.73, 0) * alpha.size,
    up: 0.09 * alpha.size,
  )
  expect tail.b > 140
}
