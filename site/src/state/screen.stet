// How much room the window leaves for the plan, in pixels.

var window_width = Window.size().0

task follow_window {
  loop {
    await Window.wait_for(["resize"])
    @window_width = Window.size().0
  }
}

// About the width that the style sheet gives the drawings, so that their text is a readable size.
pub live drawing_width = F64(
  (if @window_width > 1000 { @window_width - 400 } else { @window_width - 30 }).clamp(340, 1400)
)

// The most that a table can take without scrolling, in a panel and on the field sheet.
pub live panel_width = @window_width - if @window_width > 1000 { 475 } else { 35 }
pub live sheet_width = @panel_width - (@window_width * 6 / 100).clamp(32, 72)
