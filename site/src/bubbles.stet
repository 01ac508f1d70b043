// What the two copies at a meeting say, over their heads.
import ./art/scale
import ./game
import ./rules/lines { Phrase }
import ./rules/meetings { Meeting, Side }
import ./words

const padding = 11.0
const gap = 8.0

// The words are fitted to these widths, so that they stay in their bubbles in any font.
table text_width(phrase: Phrase) -> F64 {
  :is_that_me => 120.0
  :i_remember => 172.0
  :hello      => 66.0
  :you_again  => 114.0
}

fn width_of(side: Side) -> F64 { text_width(side.says) + 2.0 * padding }

pub view Bubbles(meeting: Meeting) {
  left = scale.middle_of(meeting) - (width_of(meeting.left) + gap + width_of(meeting.right)) / 2.0

  <Bubble side={meeting.left} x={left}/>
  <Bubble side={meeting.right} x={left + width_of(meeting.left) + gap}/>
}

view Bubble(side: Side, x: F64) {
  <g
    class="bubble inked"
    role="img"
    aria-label={words.quote(side, game.party)}
    transform="translate(0 106)"
  >
    <rect x={x} width={width_of(side)} height="34" rx="10"/>
    <path d="M{scale.x_of(side.place) - 8.0} 33 l8 18 l8 -18"/>
    <text
      x={x + width_of(side) / 2.0}
      y="25"
      textLength={text_width(side.says)}
      lengthAdjust="spacingAndGlyphs"
    >
      {side.says.words}
    </text>
  </g>
}
