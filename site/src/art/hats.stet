import ../rules/look { Hat }

// The middle of the hat's brim is at the origin.
pub view Headgear(hat: Hat) {
  <g class="inked hat" data-hat={hat.name}>
    match hat {
      :topper => {
        <path d="M-19 0l-3-38h44l-3 38z" fill="#3b3647"/>
        <path d="M-19-4l-1-9h40l-1 9z" fill="#d6453d"/>
        <rect x="-33" y="-4" width="66" height="7" rx="3.5" fill="#3b3647"/>
      }
      :stetson => {
        <path d="M-22-2q0-32 12-30q10 6 20 0q12-2 12 30z" fill="#a5683a"/>
        <path d="M-42-14q42 18 84 0q-4 19-42 19t-42-19z" fill="#c4854d"/>
      }
      :fez => {
        <path d="M-21 2l6-32h30l6 32z" fill="#cf2e2e"/>
        <path d="M0-30q22-2 24 20" fill="none" stroke="#ffd45e" stroke-width="4"/>
      }
      :helmet => {
        <path d="M-22-5q-24-6-17-34q4 18 23 19zM22-5q24-6 17-34q-4 18-23 19z" fill="#fffaf0"/>
        <path d="M-27 2q0-30 27-30t27 30z" fill="#9aa5b4"/>
        <path d="M-28-4h56v8h-56zM0-28v24" fill="#6f7a8a"/>
      }
      :cone => {
        <path d="M-19 1l19-42l19 42z" fill="#21b6c7"/>
        <path d="M-13-7l23-8M-6-22l11-4" stroke="#fffaf0" stroke-width="4"/>
        <circle cy="-41" r="6" fill="#ff86bd"/>
      }
      :crown => {
        <path d="M-23 2l-5-32l16 14l12-20l12 20l16-14l-5 32z" fill="#ffcf33"/>
        <circle cy="-8" r="4" fill="#d6453d"/>
      }
      :toque => {
        <path d="M-19-12q-20-14-6-25q6-4 12-1q13-14 26 0q6-3 12 1q14 11-6 25z" fill="#fff"/>
        <path d="M-20-12h40v14h-40z" fill="#fff"/>
      }
      :boater => {
        <ellipse cy="-1" rx="41" ry="7" fill="#f0d27c"/>
        <path d="M-22-3v-20h44v20z" fill="#f0d27c"/>
        <path d="M-22-3v-8h44v8z" fill="#2f7d4f"/>
        <circle cx="16" cy="-9" r="6" fill="#fff"/>
      }
    }
  </g>
}
