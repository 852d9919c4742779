// Whether a printout is being made, from the page's own menu or the browser's.
pub var is_printing = false

// The browser may take its copy without letting the page draw, so the page draws first.
pub action print() {
  skip if running

  @is_printing = true
  _ = await Window.next_frame()
  Window.print()
}

task hear_start {
  loop {
    await Window.wait_for(["beforeprint"])
    @is_printing = true
  }
}

task hear_end {
  loop {
    await Window.wait_for(["afterprint"])
    @is_printing = false
  }
}
