// The scene, as a stack of layers, so that what moves doesn't make the rest repaint.
import ../art/pose { Pose }
import ../art/tubing { main_gas }
import ../game
import ./board { Board }
import ./giraffe { Giraffe }
import ./street { Corner, Tubing, Wall }

pub view Stage() {
  <div class="stage" style.color={main_gas(game.current_sign).color}>
    <div class="world" key={game.current_sign}>
      <Layer><Wall/></Layer>
      <Layer class="tubing"><Tubing sign={game.current_sign}/></Layer>
      <Layer><Giraffe pose={Pose { is_upright: game.puzzle.uses_neck() }}/></Layer>
      <div class="flank"><Board/></div>
      <Layer class="foreground"><Corner/></Layer>
    </div>
    <div class="rain"></div>
  </div>
}

view Layer(children: view(), ...svg) {
  <svg class="layer" viewBox="-10 -12 32 28" aria-hidden="true" ...>children()</svg>
}
