// All of her but the flank, which is the board.
import ../art/pose { Pose }
import ../art/outline { hide_outline }

pub view Body(is_upright: Bool, is_disguised: Bool) {
  <g class="giraffe" class.disguised={is_disguised}>
    <g class="body">
      <g class="tail">
        <path class="rope" d="M-.6 1.4Q-2 2 -1.8 5.4"/>
        <path class="tuft" d="M-1.8 5q.9 1.2 0 2.5q-.9 -1.3 0 -2.5"/>
      </g>
      <Leg class="far" transform="translate(2.7 8) skewX(2)"/>
      <Leg class="far" transform="translate(9.5 8) skewX(1)"/>
      <Leg transform="translate(1 8.2) skewX(-6)"/>
      <Leg transform="translate(11 8.2) skewX(7)"/>
      if is_upright { <UprightNeck/> } else { <LeaningNeck/> }
      <path class="rim" d={hide_outline(is_upright)}/>
    </g>
  </g>
}

pub view Head(pose: Pose, is_disguised: Bool, is_chewing: Bool) {
  <g
    class="giraffe"
    class.disguised={is_disguised}
    class.chewing={is_chewing}
    transform={pose.head_transform()}
  >
    <g class="body"><Face/></g>
    <Eye x={-0.1} y={-0.75}/>
    <Eye x={0.95} y={-0.95}/>
  </g>
}

view Leg(...g) {
  <g ...>
    <path
      class="skin"
      d="M-1.1 -.6H1.1Q.45 1.2 .36 2.7Q.6 3.1 .32 3.5V5.9H-.32V3.5Q-.6 3.1 -.36 2.7Q-.45 1.2 -1.1 -.6"
    />
    <path class="spots" d="M-.35 .8l.55 -.1l.1 .5l-.45 .2ZM-.1 1.9l.25 -.05v.35l-.25 .05Z"/>
    <path class="tuft" d="M-.34 5.6H.34L.52 6.3H-.52Z"/>
  </g>
}

view LeaningNeck() {
  <path class="mane" d="M10.2 -.9Q12 -2.6 12.9 -7"/>
  <path class="skin" d="M9.4 -.5Q11.9 -1.6 13 -7.6L14.8 -7.2Q14.3 -1 12.8 3.4Z"/>
  <path
    class="spots"
    d="M11.6 -1.4l.7 -.9l.8 .6l-.3 1ZM13.2 -.1l.3 -.9l.15 .1l-.4 1.4ZM12.7 -2.9l.4 -.9l.9 .2l-.2 1.3ZM13.1 -4.5l.3 -.9l.8 .3l-.1 .8Z"
  />
}

view UprightNeck() {
  <path class="skin" d="M8.2 -6.5Q9.4 -7.2 9.5 -8.6H11.5Q11.6 -7.2 12.8 -6.5Z"/>
}

// Her face is drawn looking right, with the top of the neck at the origin.
view Face() {
  <path class="rope" d="M-.45 -1.6L-.7 -2.8M.5 -1.7L.6 -2.9"/>
  <circle class="tuft" cx="-.72" cy="-2.9" r=".36"/>
  <circle class="tuft" cx=".62" cy="-3" r=".36"/>
  <path
    class="skin"
    d="M-1.1 -.7Q-2.7 -.7 -2.8 -2.1Q-1.4 -2.3 -.8 -1.3M.9 -1.5Q1.3 -2.5 2.3 -2.4Q2.2 -1.4 1.3 -1.1"
  />
  <path class="blush" d="M-1.4 -1.1Q-2.2 -1.2 -2.4 -1.85Q-1.6 -1.8 -1.4 -1.1"/>
  <path
    class="skin"
    d="M-1.45 -.5C-1.5 -2.3 1.1 -2.5 1.6 -1.1L2.6 -.55L2 1.35L.2 .95Q-1.4 .8 -1.45 -.5"
  />
  <path class="spots" d="M-.95 .05l.35 -.05l.15 .3l-.3 .1ZM.1 .4l.3 -.1l.1 .25Z"/>
  <ellipse class="muzzle jaw" cx="2.05" cy="1.05" rx=".95" ry=".55"/>
  <ellipse class="muzzle" cx="2.25" cy=".3" rx="1.25" ry=".92"/>
  <path class="line" d="M1.25 .7Q2 1.4 2.95 1.02M2.3 -.1l.1 .12M2.95 -.1l.05 .12"/>
}

view Eye(x: F64, y: F64) {
  <g transform="translate({x} {y})">
    <g class="eye">
      <path class="line" d="M-.3 -.42l-.22 -.24M0 -.54l-.08 -.3"/>
      <ellipse fill="#fff" rx=".48" ry=".58"/>
      <circle fill="#241226" cx=".16" cy=".16" r=".27"/>
      <circle fill="#fff" cx=".24" cy=".05" r=".08"/>
    </g>
  </g>
}
