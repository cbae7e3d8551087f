// Points at places on a 20 m deck, which is drawn 600 pixels long, with lanes that are 63 high.
import test_tabs { BrowserTab, css }
import ./page { drawing_width }

pub fn deck_x(tab: BrowserTab, metres: F64) -> F64 {
  F64(drawing_width(tab) - 600) / 2.0 + 30.0 * metres
}

pub fn lane_y(lane: Int) -> F64 { 34.0 + 63.0 * (F64(lane) + 0.5) }

// Each place is in metres and a lane. The mouse's button is left down.
pub fn start_drag(tab: BrowserTab, from: (F64, Int), to: (F64, Int)) {
  tab.point_at(css(".deck"), deck_x(tab, from.0), lane_y(from.1))
  tab.pointer_down()
  tab.point_at(css(".deck"), deck_x(tab, to.0), lane_y(to.1))
}
