// Whether the page's tab can be seen. A hidden one is silent, and its clocks stop.
pub var is_tab_visible = true

task follow_tab {
  loop {
    await Window.wait_for(["visibilitychange"])
    @is_tab_visible = Window.is_visible()
  }
}
