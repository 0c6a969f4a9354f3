// How much room the page has.

var size = Window.size()

task follow_size {
  loop {
    await Window.wait_for(["resize"])
    @size = Window.size()
  }
}

// On a small screen the whole page scrolls, since two panes would each be too short to use.
pub live is_small = @size.0 <= 720 or @size.1 <= 560

// A wide screen has room for more of the grid's columns.
pub live is_wide = @size.0 >= 1600

// The grid starts with about two fifths of the window, and the drawings get the rest.
pub live grid_height = (@size.1 * 39 / 100).clamp(200, 900)
