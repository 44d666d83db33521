// A sphinx, seen from the front. She takes her colors from --tone and --deep.
import ../rules/situation { Sphinx }

pub view SphinxFigure(sphinx: Sphinx, is_awake: Bool, is_stumped: Bool) {
  <svg viewBox="-100 -6 200 216" class.awake={is_awake} aria-hidden="true">
    <path class="tail" d="M 70 196 q 26 -2 20 -24 q -3 -10 2 -14"/>
    <Mirrored><Wing/><Body/></Mirrored>
    <Collar/>
    <g class="head" class.stumped={is_stumped}>
      <Crown sphinx={sphinx}/>
      <Mirrored><Headdress/></Mirrored>
      <Face/>
      <Mirrored><Eye is_open={is_awake} is_stumped={is_stumped}/></Mirrored>
    </g>
  </svg>
}

// The parts that come in pairs are drawn on the right, and reflected.
view Mirrored(children: view()) {
  <g>children()</g>
  <g transform="scale(-1 1)">children()</g>
}

view Wing() {
  <g transform="translate(26 152)">
    <g class="wing">
      <g class="deep"><Feathers scale={1.0}/></g>
      <g class="bright"><Feathers scale={0.78}/></g>
      <g class="gilt"><Feathers scale={0.52}/></g>
    </g>
  </g>
}

view Feathers(scale: F64) {
  for feather in 0..7 {
    length = scale * (1.26 - 0.1 * F64(feather))
    <path
      class="feather"
      d="M 0 0 C -10 -50 -10 -88 0 -100 C 11 -84 10 -50 0 0"
      transform="rotate({20 + 9 * feather}) scale(1 {length})"
    />
  }
}

view Body() {
  <path class="shaded" d="M 30 160 Q 74 146 78 190 L 76 208 H 30 Z"/>
  <path class="hide" d="M 54 210 q 0 -16 16 -16 t 16 16 Z"/>
  <path class="shaded" d="M -1 100 H 30 V 208 H -1 Z"/>
  <path class="hide" d="M -1 100 H 30 Q 52 122 46 160 L 42 196 H 14 L 12 170 Q 6 178 -1 179 Z"/>
  <path class="lit" d="M 8 210 q 0 -22 20 -22 t 20 22 Z"/>
  <path class="crease" d="M 21 210 v -10 M 35 210 v -10 M 66 210 v -7 M 76 210 v -7"/>
}

view Collar() {
  <path class="gilt" d="M -40 114 a 40 46 0 0 0 80 0 Z"/>
  <path class="deep" d="M -36 114 a 36 41 0 0 0 72 0 Z"/>
  <path class="beads" d="M -31 114 a 31 35 0 0 0 62 0"/>
  <path class="bright" d="M -26 114 a 26 28 0 0 0 52 0 Z"/>
  <path class="gilt" d="M -20 112 a 20 20 0 0 0 40 0 Z"/>
}

view Headdress() {
  <path
    class="gilt"
    d="M -1 18 Q 27 18 35 40 L 54 98 Q 46 108 36 109 L 35 142 q -8 5 -16 0 L 17 106 H -1 Z"
  />
  <path
    class="stripes"
    d="M 6 20 L 5 44 M 19 24 L 14 46 M 30 34 L 20 50 M 22 55 L 38 51 M 22 66 L 42 63 M 20 77 L 46 75 M 18 88 L 50 87 M 16 99 H 51 M 18 112 H 36 M 18 123 H 35.5 M 19 134 H 35"
  />
}

view Crown(sphinx: Sphinx) {
  <Mirrored>
    match sphinx {
      :asha => {
        <path class="gilt" d="M 0 24 Q 20 20 24 4 Q 6 6 0 24"/>
        <path class="bright" d="M 0 24 Q 14 14 13 0 Q 2 8 0 24 M -1 24 Q 9 10 0 -5 Z"/>
      }
      :bast => {
        <path class="gilt" d="M 10 22 Q 20 4 34 -1 Q 40 20 33 40 Z"/>
        <path class="deep" d="M 18 23 Q 24 12 31 8 Q 34 20 30 32 Z"/>
      }
      :cleo => {
        <path class="gilt" d="M -1 26 V 2 L 9 14 L 18 5 L 22 18 L 32 15 L 26 32 Z"/>
        <circle class="bright" cy="1" r="4.5"/>
        <circle class="bright" cx="18" cy="5" r="3"/>
      }
    }
  </Mirrored>
}

view Face() {
  <path class="deep" d="M -18 80 H 18 V 112 H -18 Z"/>
  <path class="shaded" d="M -11 90 H 11 L 13 112 a 13 11 0 0 1 -26 0 Z"/>
  <path class="lit" d="M -24 46 C -28 84 -14 103 0 103 S 28 84 24 46 Z"/>
  <path class="band" d="M -25 49 Q 0 37 25 49"/>
  <path class="bright" d="M 0 35 l 5 8 l -5 8 l -5 -8 Z"/>
  <path class="crease" d="M -4 80 q 4 3 8 0"/>
  <path class="lips" d="M -8 88 q 5 -3 8 -1 q 3 -2 8 1 q -8 9 -16 0"/>
}

view Eye(is_open: Bool, is_stumped: Bool) {
  <path class="kohl" d="M 5 58 q 8 -5 17 0"/>
  if is_stumped {
    <circle class="white" cx="12" cy="68" r="7"/>
    <path
      class="kohl spiral"
      d="M 12 68 a 1.2 1.2 0 0 1 2.4 0 a 2.6 2.6 0 0 1 -5.2 0 a 4.2 4.2 0 0 1 8.4 0 a 5.6 5.6 0 0 1 -11.2 0"
    />
  } else if is_open {
    <g class="eye">
      <path class="white" d="M 4 68 q 7 -9 16 -1 q -8 7 -16 1"/>
      <circle class="deep" cx="11.5" cy="67" r="3.3"/>
      <path class="kohl" d="M 4 68 q 7 -9 16 -1 l 4 -1 m -4 1 q -8 7 -16 1"/>
    </g>
  } else {
    <path class="kohl" d="M 4 67 q 8 6 16 0 l 4 -1"/>
  }
}
