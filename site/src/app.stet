import icons { Icon }
import widgets/dialog
import widgets/shortcuts
import widgets/tooltips
import ./album { Album }
import ./chart { Chart }
import ./check_button
import ./game
import ./help { Help }
import ./keys
import ./next_guest
import ./parties { Confetti, PartyPicker }
import ./playback
import ./rules/planner
import ./stage { Stage }
import ./transport { Transport }

var is_choosing_party = false
var is_reading_help = false
var listener = shortcuts.Listener()

task begin { playback.show_opening_scene() }

view Page() {
  <main
    class="dark"
    style.min-height="calc(100dvh + {next_guest.kept_scroll}px)"
    on.pointerdown={check_button.note_press(event)}
    on.pointerup={check_button.note_lift(event)}
    on.keydown={if @listener.press(event, keys.commands) is some(shortcut) { keys.obey(shortcut) }}
  >
    <Masthead/>
    <Stage/>
    <Transport/>
    <div class="desk"><Album/><Chart/></div>
    if game.score_of(game.number) is not none { <Confetti/> }
    if @is_choosing_party { <PartyPicker on.close={@is_choosing_party = false}/> }
    if @is_reading_help { <Help on.close={@is_reading_help = false}/> }
    <dialog.ConfirmDialog/>
    <tooltips.Tooltips/>
  </main>
}

view Masthead() {
  <header class="masthead">
    <h1>"Party for Time Travelers"</h1>
    <p>"The invitations went out afterward. Everyone came anyway, most of them more than once."</p>
    <button class="small" on.click={@is_choosing_party = true}>
      <Icon name={icons.cake}/>
      "No. {game.number}: {planner.kind_of(game.number).title}"
      <Icon name={icons.chevron_down}/>
    </button>
    <button class="small" on.click={@is_reading_help = true}>"How to play"</button>
  </header>
}
