// The scenery, which runs well past the stage so that it fills a window of any shape.
import ../art/tubing { tubes_around }
import ../signs/place { Place }
import ../signs/sign { Sign }
import ./neon { Neon, NeonWord }

pub view Wall() {
  <pattern id="bricks" width="3" height="2" patternUnits="userSpaceOnUse">
    <path class="mortar" d="M0 .05H3M0 1.05H3M.5 .05v1M2 1.05v1"/>
  </pattern>
  <radialGradient id="spill">
    <stop offset="0" stop-color="currentColor" stop-opacity=".34"/>
    <stop offset="1" stop-color="currentColor" stop-opacity="0"/>
  </radialGradient>
  <rect class="wall" x="-60" y="-60" width="130" height="74"/>
  <ellipse fill="url(#spill)" cx="7" cy="0" rx="19" ry="17"/>
  <rect fill="url(#bricks)" x="-60" y="-60" width="130" height="74"/>
  <rect class="pavement" x="-60" y="13.8" width="130" height="30"/>
  <ellipse fill="url(#spill)" cx="6" cy="15" rx="16" ry="1.3"/>
  <path
    class="puddle"
    d="M3 15.3c0 -.7 7 -.8 7.6 -.2c2 .7 -7.6 1.2 -7.6 .2M15 14.9c0 -.5 5 -.5 5 0s-5 .6 -5 0"
  />
  <path class="glint" d="M4.6 15.15h2.6M6 15.45h3M16.4 14.9h2"/>
}

pub view Tubing(place: Place) {
  match place {
    :town(sign) => <TownSign sign={sign}/>
    :made(sign) => <Marquee word={sign.name.upper_ascii()}/>
    :shop(_) => <Marquee word="SHOP"/>
  }
}

// A word that hangs over her back, where it's in sight even on a phone.
view Marquee(word: Str) {
  live width = F64(word.size) * 6.0 - 2.0
  live scale = min(7.6 / @width, 0.34)

  <path class="ironwork" d="M.4 -5.4L3.4 -7.6L6.4 -5.4"/>
  <rect class="backing" x="-1" y="-5.4" width="8.8" height="3.4" rx=".7"/>
  <NeonWord
    word={word}
    across={6.0}
    transform="translate(3.4 -3.7) scale({@scale}) translate({-@width / 2.0} -3)"
  />
}

view TownSign(sign: Sign) {
  <rect
    class="backing"
    x="17.9"
    y="-10.8"
    width="3"
    height={F64(sign.word.size) * 2.3 + 0.9}
    rx=".7"
  />
  <NeonWord word={sign.word} down={8.2} transform="translate(18.84 -10.05) scale(.28)"/>
  for index, (gas, path) in tubes_around(sign) key index {
    <Neon path={path} style.color={gas.color}/>
  }
}

// The building that the keeper comes round.
pub view Corner() {
  <rect class="corner" x="-60" y="-60" width="52.4" height="75.6"/>
  <rect fill="url(#bricks)" x="-60" y="-60" width="52.4" height="75.6"/>
  <path class="lit-edge" d="M-7.6 -60V15.6"/>
  <circle class="lamplight" cx="-5.9" cy="-3.6" r="1.9"/>
  <circle class="lamplight" cx="-5.9" cy="-3.6" r="1.2"/>
  <path class="lamp" d="M-6.5 -4.3h1.2l-.25 1.4h-.7Z"/>
  <path
    class="ironwork"
    d="M-7.6 -5.6h1.7v.7M-7.6 -4.7l.9 -.9M-6.6 -4.3l.7 -.6l.7 .6ZM-6.3 -2.9h.8"
  />
}
