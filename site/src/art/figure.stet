// A guest, standing at the origin. No mark, haircut or hat covers another, so the whole of a look
// can be read from the picture.
import ../rules/life { Guest }
import ../rules/look { Hair, Look, Mark }
import ./hats { Headgear }

pub view Figure(guest: Guest, look: Look, stride: F64 = 0.0, is_startled: Bool = false) {
  <g class="inked figure {guest.name}">
    <path class="hair" data-hair={look.hair.name} d={outline_of(look.hair)}/>
    <Leg x={-11} angle={stride} is_muddy={look.marks.has(:mud)}/>
    <Leg x={11} angle={-stride} is_muddy={look.marks.has(:mud)}/>
    <Arms angle={if is_startled { 65.0 } else { 14.0 + stride / 3.0 }}/>
    <Clothes has_skirt={guest is :mabel | :ida}/>
    <Face is_startled={is_startled}/>
    <path class="hair" d={fringe_of(look.hair)}/>
    <Trademark guest={guest}/>
    for mark in Mark.all key mark {
      if look.marks.has(mark) { <Stain mark={mark}/> }
    }
    if look.hat is some(hat) { <g transform="translate(0 -157)"><Headgear hat={hat}/></g> }
  </g>
}

// The host is the only one here who lives the evening in order.
pub view Host() {
  <g class="inked host">
    <Leg x={-11} angle={0.0} is_muddy={false}/>
    <Leg x={11} angle={0.0} is_muddy={false}/>
    <Arms angle={24.0}/>
    <Clothes has_skirt={false}/>
    <path class="hair" d="M-24-152q-20-6-15 9q-9 10 8 17zM24-152q20-6 15 9q9 10-8 17z"/>
    <Face is_startled={false}/>
    <path d="M-6-80l-4 24l10-6l10 6l-4-24" fill="#d6453d"/>
    <circle cy="-82" r="10" fill="#ffcf33"/>
  </g>
}

table outline_of(hair: Hair) -> Str {
  :long    => "M0-168q-40 0-39 42q-14 26-8 52q10 8 27 0h40q17 8 27 0q6-26-8-52q1-42-39-42z"
  :bobbed  => "M0-168q-44 0-42 52h84q2-52-42-52z"
  :cropped => "M-28-146l1-14l7 1l4-9l8 3l8-6l8 6l8-3l4 9l7-1l1 14z"
}

table fringe_of(hair: Hair) -> Str {
  :long or :bobbed => "M-32-134q-1-32 32-32t32 32q-16-4-24-20q-14 16-40 20z"
  :cropped         => "M-28-146q8-18 28-18t28 18q-28-14-56 0z"
}

view Leg(x: Int, angle: F64, is_muddy: Bool) {
  <g transform="translate({x} -38) rotate({angle.to_fixed(0)})">
    <rect x="-6" width="12" height="34" fill={if is_muddy { "#5c3a1e" } else { "#fffaf0" }}/>
    <ellipse cy="34" rx="10" ry="5" fill={if is_muddy { "#5c3a1e" } else { "#3b3647" }}/>
  </g>
}

view Arms(angle: F64) {
  for side in [-1, 1] {
    <g transform="scale({side} 1) translate(-22 -94) rotate({angle.to_fixed(0)})">
      <circle class="skin" cy="44" r="6"/>
      <rect class="cloth" x="-7" y="-4" width="14" height="44" rx="7"/>
    </g>
  }
}

view Clothes(has_skirt: Bool) {
  <path
    class="cloth"
    d={
      if has_skirt {
        "M-20-103h40q8 30 17 70q-37 10-74 0q9-40 17-70z"
      } else {
        "M-20-103h40q12 28 10 70h-60q-2-42 10-70z"
      }
    }
  />
  <path d="M-16-103h32l2 28q-18 18-36 0z" fill="#fffaf0"/>
}

view Face(is_startled: Bool) {
  <path class="skin" d="M-30-138a6 7 0 0 0 0 14zM30-138a6 7 0 0 1 0 14z"/>
  <circle class="skin" cy="-132" r="31"/>
  <path d="M-10-134v2M10-134v2" stroke-width="5"/>
  if is_startled {
    <ellipse cy="-113" rx="5" ry="6" fill="#5e1f2e"/>
  } else {
    <path d="M-7-115q7 7 14 0" fill="none"/>
  }
}

// What tells one guest from another. None of it ever changes.
view Trademark(guest: Guest) {
  match guest {
    :mabel => <path
      d="M-22-141l19 3h6l19-3q0 15-11 15q-8 0-8-12h-6q0 12-8 12q-11 0-11-15z"
      fill="none"
      stroke="#6b2fa8"
    />
    :otto => <path class="hair" d="M0-124q-8-3-13 7q8 2 13-3q5 5 13 3q-5-10-13-7z"/>
    :pip => <path class="cloth" d="M0-100l-10-4v9zM0-100l10-4v9z"/>
    :ida => <path d="M-2-133a8 8 0 1 0 0 1h4a8 8 0 1 0 0-1z" fill="none" stroke="#8a6a1c"/>
    :zed => <path d="M2-133a8 8 0 1 1 0 1zM-16-141l11 2" fill="none"/>
  }
}

view Stain(mark: Mark) {
  <g data-mark={mark.name} stroke-width="1.5">
    match mark {
      :paint => <path
        d="M-37-86q2-11 12-9q10 0 7 11q0 8-4 6v12q-3 5-6 0v-7l-3 1v10q-4 5-7 0z"
        fill="#2f8cf0"
        stroke="#fff"
      />
      :plaster => {
        <path d="M12-125l16 12M12-113l16-12" stroke-width="9"/>
        <path d="M12-125l16 12M12-113l16-12" stroke="#fff" stroke-width="6"/>
      }
      :soot => <path
        d="M-29-123q5-6 10-2q8-2 7 6q4 7-4 9q-5 5-9-2q-6-4-4-11z"
        fill="#231d29"
        stroke="#6d6673"
      />
      :wine => <path
        d="M-9-92q5-4 9 0q10-3 9 6q5 6-2 9v7q-3 4-5 0v-4q-6 3-8-3q-8-4-3-15z"
        fill="#a3143c"
        stroke="none"
      />
      :icing => <path
        d="M5-44q-2-9 6-10q0-8 8-9q-1 5 4 9q8 2 5 10q-3 9-7 3q-3 10-8 1q-7 3-8-4z"
        fill="#ffb3d6"
      />
      :egg => {
        <path d="M-28-52q2-12 13-9q13-1 12 11q3 13-10 12q-17 2-15-14z" fill="#fff"/>
        <circle cx="-15" cy="-50" r="5.5" fill="#ffb400" stroke="none"/>
      }
      :mud => <path
        d="M-27-28l4-9l7 4l8-3l8 4l8-4l8 3l7-4l4 9q-27 8-54 0zM-28 3q0-12 12-9h32q12-3 12 9z"
        fill="#5c3a1e"
      />
    }
  </g>
}
