import widgets/tooltips
import ./album { Album }
import ./chart { Chart }
import ./playback
import ./stage { Stage }
import ./transport { Transport }

task begin { playback.show_opening_scene() }

view Page() {
  <main class="dark">
    <header class="masthead">
      <h1>"Party for Time Travelers"</h1>
      <p>
        "The invitations went out afterward. Everyone came anyway, most of them more than once."
      </p>
    </header>
    <Stage/>
    <Transport/>
    <div class="desk"><Album/><Chart/></div>
    <tooltips.Tooltips/>
  </main>
}
