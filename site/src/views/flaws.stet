// The marks on a coat that doesn't match, and the key to them.
import ../rules/puzzle { Flaw }

pub view FlawMark(flaw: Flaw, ...g) {
  <g class="flaw" class.buried={flaw == :buried_tube} class.stray={flaw == :stray_seam} ...>
    match flaw {
      :buried_tube => {
        <circle r=".34"/>
        <path class="symbol" d="M-.14 -.14L.14 .14M.14 -.14L-.14 .14"/>
      }
      :stray_seam => {
        <polygon points="0,-.42 .42,.32 -.42,.32"/>
        <path class="symbol" d="M0 -.14V.05M0 .19h0"/>
      }
    }
  </g>
}

table meaning(flaw: Flaw) -> Str {
  :buried_tube => "A cross is a buried tube."
  :stray_seam  => "A triangle is a stray seam."
}

pub view FlawKey(flaws: [Flaw]) {
  <ul class="flaw-key">
    for flaw in flaws {
      <li>
        <svg viewBox="-.5 -.5 1 1" aria-hidden="true"><FlawMark flaw={flaw}/></svg>
        {meaning(flaw)}
      </li>
    }
  </ul>
}
