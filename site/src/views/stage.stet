// The scene, as a stack of layers, so that what moves doesn't make the rest repaint.
import ../art/hats { hat_at }
import ../art/scene { approach, keeper_height, pavement }
import ../art/tubing { main_gas }
import ../game
import ./board { Board }
import ./giraffe { Giraffe }
import ./keeper { Headgear, Keeper }
import ./street { Corner, Tubing, Wall }

pub view Stage() {
  live now = approach(game.puzzle, game.history.coat)

  <div class="stage" style.color={main_gas(game.current_sign).color}>
    <div class="world" key={game.current_sign}>
      <Layer><Wall/></Layer>
      <Layer class="tubing"><Tubing sign={game.current_sign}/></Layer>
      <Layer><Giraffe pose={@now.pose}/></Layer>
      <div class="flank"><Board/></div>
      <Layer class="foreground">
        <g class="patrol" transform="translate({@now.keeper_x.to_fixed(2)} {pavement})">
          <Keeper is_walking={false} is_startled={@now.is_startled}/>
          <Headgear hat={hat_at(game.current_sign)} transform="translate(0 {-keeper_height})"/>
        </g>
        <Corner/>
      </Layer>
    </div>
    <div class="rain"></div>
  </div>
}

view Layer(children: view(), ...svg) {
  <svg class="layer" viewBox="-10 -12 32 28" aria-hidden="true" ...>children()</svg>
}
