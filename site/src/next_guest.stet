// "Next guest" turns to another guest's page. It brings their tab and first card onto the screen,
// and holds the page still if they're there, even where the new album is shorter than the old.
import browser
import icons { Icon }
import page
import ./game

const first_card = ".album .visit"
const chosen_tab = ".album [role=tab][aria-selected=true]"

// The page has to stay long enough to be scrolled down by this many pixels.
pub var kept_scroll = 0.0

pub view NextGuest(guest: Int) {
  <button on.click={turn_to(guest)}>"Next guest" <Icon name={icons.arrow_right}/></button>
}

action turn_to(guest: Int) {
  restart if running

  keep_place()
  game.choose_guest(guest)
  await next_draw()

  // The tab is shown last, in case there isn't room for both.
  document.element(first_card).scroll_into_view(block: :nearest)
  document.element(chosen_tab).scroll_into_view(block: :nearest)
}

// The spare room at the foot of the page is given up as the viewer scrolls away from it.
action keep_place() {
  restart if running

  @kept_scroll = scrolled()
  while @kept_scroll > 0.0 {
    await Window.wait_for(["scroll"])
    @kept_scroll = min(@kept_scroll, scrolled())
  }
}

fn scrolled() -> F64 { -(page.rect("main") else panic("the page is drawn")).y }
