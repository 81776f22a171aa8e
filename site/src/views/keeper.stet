import ../art/hats { Hat }

// The keeper is drawn facing right, with his feet at the origin. His hat is drawn apart from him.
pub view Keeper(is_walking: Bool, is_startled: Bool, is_inside_out: Bool, ...g) {
  <g class="keeper" class.walking={is_walking} class.startled={is_startled} ...>
    <path class="boot behind" d="M-.6 -2H.1V-.55Q.9 -.5 .9 0H-.6Z"/>
    <path class="boot" d="M-.2 -2H.5V-.55Q1.3 -.5 1.3 0H-.2Z"/>
    <path class="raincoat" d="M-1.5 -1.5Q-1.5 -5.3 0 -5.3T1.5 -1.5Q0 -1.1 -1.5 -1.5"/>
    <path class="fastening" d="M.8 -3V-1.7"/>
    <g class="umbrella" class.inside-out={is_inside_out}>
      <path class="shaft" d="M1.7 -11.7V-3.3a.3 .3 0 0 0 .6 0"/>
      <path
        class="canopy"
        d="M-1.3 -9.2C-1 -12 4.4 -12 4.7 -9.2q-1 -.7 -2 0q-1 -.7 -2 0q-1 -.7 -2 0"
      />
      <path class="stripe" d="M1.7 -11.3Q2.7 -10.7 2.7 -9.2q-1 -.7 -2 0Q.7 -10.7 1.7 -11.3"/>
    </g>
    <path class="sleeve" d="M-.1 -4.4Q.4 -3.2 1.4 -3.8"/>
    <circle class="face" cx="1.7" cy="-3.9" r=".36"/>
    <circle class="face" cx="0" cy="-6.1" r="1.05"/>
    <path class="hair" d="M-.9 -6.5Q-1.15 -6 -.8 -5.55M.3 -5.45Q.75 -5.8 1.1 -5.5"/>
    <circle class="nose" cx="1.05" cy="-6" r=".3"/>
    <circle class="pupil" cx=".48" cy="-6.3" r={if is_startled { 0.2 } else { 0.12 }}/>
    if is_walking {
      <path class="splash" d="M-1.2 -.2l-.7 -.7M-.9 -.6l-.2 -.7M1.6 -.2l.8 -.6M1.3 -.6l.3 -.8"/>
    }
  </g>
}

pub view Headgear(hat: Hat, ...g) {
  <g class="hat" data-hat={hat.name} ...>
    <path style.fill={hat.color} d={hats.shape(hat)}/>
    <path style.fill={hat.trim_color} d={hats.trim(hat)}/>
  </g>
}
