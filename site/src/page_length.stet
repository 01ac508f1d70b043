// Keeps the page where it is when the album gets shorter.
import page

// The page stays long enough to be scrolled down by this many pixels.
pub var kept = 0.0

fn scrolled() -> F64 { -(page.rect("main") else panic("the page is drawn")).y }

// The spare room at the foot of the page is given up as the viewer scrolls away from it.
pub action keep_place() {
  restart if running

  @kept = scrolled()
  while @kept > 0.0 {
    await Window.wait_for(["scroll"])
    @kept = min(@kept, scrolled())
  }
}
