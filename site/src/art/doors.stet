// A door, and what's behind it.
import ../rules/situation { Door }

// The door stays shut until the page has been told which one is `safe`.
pub view DoorFigure(door: Door, safe: Door?) {
  <svg class="door" viewBox="0 0 160 250" aria-hidden="true">
    <path fill="#a9784f" d="M 16 40 H 144 L 156 250 H 4 Z"/>
    <path fill="#c89760" d="M 4 14 H 156 Q 144 24 143 42 H 17 Q 16 24 4 14 Z"/>
    <path class="cornice" d="M 21 28 H 141"/>
    <rect fill="#e6bd84" x="2" y="8" width="156" height="8" rx="2"/>
    <rect fill="#e6bd84" x="13" y="40" width="134" height="6" rx="3"/>
    <path class="bright" d="M 72 55 H 34 q 14 12 38 10 Z M 88 55 h 38 q -14 12 -38 10 Z"/>
    <circle class="deep" cx="80" cy="60" r="6"/>
    <Carvings x={21}/>
    <Carvings x={139}/>
    <rect fill="#5e3f2e" x="31" y="73" width="98" height="177"/>
    // A drawing of its own clips the slab as that rises.
    <svg x="35" y="77" width="90" height="173" viewBox="0 0 90 173">
      if safe == door { <Oasis/> } else if safe is not none { <Crocodile/> }
      <g class="slab" class.raised={safe is not none}>
        <rect class="deep" width="90" height="173"/>
        <path
          class="inlay"
          d="M 7 7 H 83 V 166 H 7 Z M 21 126 l 8 -6 l 8 6 l 8 -6 l 8 6 l 8 -6 l 8 6 M 21 140 l 8 -6 l 8 6 l 8 -6 l 8 6 l 8 -6 l 8 6"
        />
        <g transform="translate(45 66) scale(3)"><Emblem door={door}/></g>
      </g>
    </svg>
  </svg>
}

// A door's emblem, at the size of the text around it.
pub view DoorMark(door: Door) {
  <svg class="mark tone-{door.name}" viewBox="-10 -10 20 20" aria-hidden="true">
    <Emblem door={door}/>
  </svg>
}

view Emblem(door: Door) {
  match door {
    :sun => {
      <circle class="bright" r="5"/>
      for ray in 0..10 {
        <path class="bright" d="M -1.5 -6.1 L 0 -10 L 1.5 -6.1 Z" transform="rotate({ray * 36})"/>
      }
    }
    :moon => <path
      class="bright"
      d="M 0.5 -8.5 A 8.5 8.5 0 1 0 8.2 2.4 A 6.8 6.8 0 0 1 0.5 -8.5 Z"
    />
  }
}

view Carvings(x: Int) {
  <g class="carving" transform="translate({x} 0)">
    <path d="M 0 104 c -9 -16 9 -16 0 0 v 14 M -5 106 h 10"/>
    <path d="M -6 134 l 3 -3 l 3 3 l 3 -3 l 3 3 M -6 141 l 3 -3 l 3 3 l 3 -3 l 3 3"/>
    <path d="M -6 160 q 6 -8 12 0 q -6 7 -12 0 M 0 160 v 0.1"/>
    <path d="M -2 202 v -26 q 11 6 0 19 M -6 228 l 6 -13 l 6 13 Z"/>
  </g>
}

view Oasis() {
  <g class="oasis">
    <rect fill="#ffe9b0" width="90" height="173"/>
    <circle fill="#ffd488" cx="52" cy="108" r="46"/>
    <circle fill="#fffbe8" cx="52" cy="108" r="20"/>
    <path fill="#e8a85c" d="M 0 112 Q 30 102 90 116 V 173 H 0 Z"/>
    <ellipse fill="#3fb8c4" cx="58" cy="146" rx="48" ry="15"/>
    <path fill="#7a4a26" d="M 14 140 Q 14 98 28 66 L 31 68 Q 20 100 22 140 Z"/>
    for frond in 0..6 {
      <path
        fill="#2f8f5b"
        d="M 0 0 Q -11 -16 0 -32 Q 6 -16 0 0"
        transform="translate(29 67) rotate({frond * 48 - 115})"
      />
    }
  </g>
}

view Crocodile() {
  <g class="crocodile">
    <rect fill="#2b0c18" width="90" height="173"/>
    <path fill="#8c1f2f" d="M 45 138 L 24 74 Q 46 96 68 68 Z"/>
    <path
      fill="#fff3dc"
      d="M 20 58 l 13 4 l -8 9 l 13 4 l -9 9 l 12 5 l -8 9 l 10 6 l -6 8 Z M 70 48 l -13 5 l 9 9 l -13 5 l 9 9 l -12 5 l 8 9 l -10 6 l 6 8 Z"
    />
    <path
      fill="#4f8f4a"
      d="M 18 173 Q 22 120 9 60 Q 13 50 21 56 L 45 132 L 69 46 Q 80 38 84 50 L 76 104 Q 90 112 80 132 V 173 Z"
    />
    <circle fill="#ffd84d" cx="73" cy="118" r="7"/>
    <ellipse fill="#1b1208" cx="73" cy="118" rx="1.8" ry="5.5"/>
    <path fill="#173241" d="M 0 156 q 11 -8 22 0 t 23 0 t 22 0 t 23 0 V 173 H 0 Z"/>
  </g>
}
