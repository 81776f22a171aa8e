import ../art/hats { hat_at }
import ../progress
import ../signs/sign { Sign }
import ./keeper { Headgear }

pub view HatRack() {
  <div class="rack">
    <small>"{progress.hats_eaten} of {Sign.all.size} hats eaten"</small>
    <div class="pegs">
      for sign in Sign.all { <Trophy sign={sign}/> }
    </div>
  </div>
}

// A sign's hat, which is only a shadow until she has eaten it.
pub view Trophy(sign: Sign, ...svg) {
  live is_eaten = progress.has_passed(sign)

  <svg class="trophy" class.eaten={@is_eaten} viewBox="-2.2 -2.5 4.4 2.9" role="img" ...>
    <title>"The {hat_at(sign).title}, {if @is_eaten { "eaten" } else { "not eaten yet" }}"</title>
    <Headgear hat={hat_at(sign)}/>
  </svg>
}
