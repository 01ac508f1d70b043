import widgets/dialog
import widgets/shortcuts
import ./art/figure { Figure }
import ./keys
import ./rules/look { Look, Mark, Marks }

const one_evening: List<Look> = [
  Look {},
  Look { marks: Marks.of([:wine]), hat: :topper },
  Look { marks: Marks.of([:wine, :plaster]), hair: :bobbed },
  Look { marks: Marks.of([:wine, :plaster, :egg, :mud]), hair: :cropped, hat: :crown },
  Look { marks: Marks.of(Mark.all), hair: :cropped },
]

pub view Help(on.close) {
  <dialog.Dialog class="paper light" aria-label="How to play" on.close={on.close()}>
    <h2 tabindex="-1" autofocus>"You are invited to last Saturday"</h2>
    <p>
      "Every guest came by time machine, and most kept jumping to other hours of the same party. Each of their visits has a letter. Put those in the order that the guest lived them."
    </p>
    <svg
      class="aging"
      viewBox="-60 -205 600 235"
      role="img"
      aria-label="Aunt Mabel, collecting stains and haircuts as she gets older"
    >
      for i, look in one_evening key i {
        <g transform="translate({i * 120} 0)"><Figure guest={:mabel} look={look}/></g>
      }
      <text y="24">"youngest"</text>
      <path class="inked" d="M56 19h380m-8-5l8 5l-8 5" fill="none"/>
      <text x="480" y="24">"oldest"</text>
    </svg>
    <Laws/>
    <p>
      "Drag the house to look around, and drag the clock to move through the evening. Click anyone to follow them. Once you've seen a visit end, its second photo appears in the album."
    </p>
    <p>
      "At the bigger parties, fuses blow. A guest may gain a mark, have a haircut or change hats in the dark, so a photo with a dark edge needn't match its neighbor exactly. There's still only one order that fits."
    </p>
    <p>
      "At some of those parties, the dining room goes dark from 9:30 to 9:50 for the birthday candles, which light only the cake and show as a small flame on the chart."
    </p>
    <p>
      "At a Reunion, from party 41 on, photos aren't enough. Guests meet, and what they say is true of their own night."
    </p>
    <MeetingLaws/>
    <details>
      <summary>"Keyboard shortcuts"</summary><shortcuts.Sheet commands={keys.commands}/>
    </details>
    <footer><button class="primary" on.click={on.close()}>"Back to the party"</button></footer>
  </dialog.Dialog>
}

pub view Laws() {
  <ul class="laws">
    <li><b>"Stains and haircuts last."</b> " The messier copy is the older one."</li>
    <li>
      <b>"Hats come and go,"</b>
      " but nothing changes during a jump. Each visit starts just as the one before it ended."
    </li>
    <li><b>"The last visit ends on foot."</b></li>
  </ul>
}

pub view MeetingLaws() {
  <ul class="laws">
    <li>
      <b>"When a guest meets themselves,"</b>
      " the younger copy says “Is that me?” and the older says “I remember this.”"
    </li>
    <li>
      <b>"When two guests meet,"</b>
      " each says “Hello!” the first time in their own night that they meet any copy of the other, and “You again!” after that."
    </li>
    <li>
      <b>"To find a meeting,"</b>
      " watch either visit, or have both copies in view as they speak. It's then ringed on the chart and listed in the album, where you can press it to go back."
    </li>
  </ul>
}
