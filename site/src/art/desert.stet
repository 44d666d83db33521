// The night sky and the dunes behind the temple.

pub view Desert() {
  <svg viewBox="0 0 900 300" preserveAspectRatio="xMidYMax slice" aria-hidden="true">
    for star in 0..70 {
      // Squares taken modulo a prime scatter the stars, and in the same way each time.
      <circle
        class="star"
        cx={star * star * 37 % 907}
        cy={star * star * star % 173}
        r={0.6 + 0.35 * F64(star % 3)}
        style.animation-delay="{-(star % 7)}s"
      />
    }
    <Pyramid x={355} height={190}/>
    <Pyramid x={548} height={160}/>
    <Pyramid x={760} height={90}/>
    <Pyramid x={130} height={80}/>
    <path fill="#3a2650" d="M 0 236 Q 150 212 320 238 T 620 234 T 900 228 V 300 H 0 Z"/>
  </svg>
}

view Pyramid(x: Int, height: Int) {
  <path fill="#5b3a68" d="M {x} {250 - height} L {x + height} 250 H {x - height} Z"/>
  <path fill="#422b58" d="M {x} {250 - height} L {x + height} 250 H {x + height / 4} Z"/>
}
