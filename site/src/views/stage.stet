// The scene, as a stack of layers, so that what moves doesn't make the rest repaint.
import ../art/hats { Hat }
import ../art/scene { Scene, approach, getaway, getaway_seconds, pavement }
import ../game
import ../sound
import ./board { Board }
import ./giraffe { Body, Head }
import ./keeper { Headgear, Keeper }
import ./street { Corner, Tubing, Wall }

const longest_frame_ms = 250.0

var seconds_hidden = 0.0

live is_hidden = game.verdict == :hidden
live is_upright = game.puzzle.uses_neck()
live encounter = game.here.encounter()

live now = if @is_hidden and @encounter is some(encounter) {
  getaway(encounter.gag, @is_upright, @seconds_hidden)
} else {
  approach(@is_upright, game.history.coat, game.verdict == :spotted)
}

task play_getaway {
  restart on @is_hidden

  @seconds_hidden = 0.0
  if not @is_hidden { return }

  // Without motion, the scene cuts from the keeper's remark to the end.
  if Window.matches_media("(prefers-reduced-motion: reduce)") {
    @seconds_hidden = 1.0
    await sleep(4s)
    @seconds_hidden = getaway_seconds
  }

  var last_frame = await Window.next_frame()
  while @seconds_hidden < getaway_seconds {
    frame = await Window.next_frame()
    @seconds_hidden += min(frame - last_frame, longest_frame_ms) / 1000.0
    last_frame = frame
  }
}

task gulp {
  run while @now.is_chewing

  sound.play(:gulp)
}

pub view Stage() {
  <div class="stage" style.color={game.here.gas().color}>
    <div
      class="world"
      class.ended={game.verdict != :unfinished}
      class.disguised={@now.is_disguised}
      key={game.here.id()}
    >
      <Layer><Wall/></Layer>
      <Layer class="tubing"><Tubing place={game.here}/></Layer>
      <Layer class="runaway">
        <Body is_upright={@is_upright} is_disguised={@now.is_disguised}/>
      </Layer>
      <div class="flank"><Board is_disguised={@now.is_disguised}/></div>
      <Layer class="foreground">
        <Head pose={@now.pose} is_disguised={@now.is_disguised} is_chewing={@now.is_chewing}/>
        if @encounter is some(encounter) { <Patrol now={@now} hat={encounter.hat}/> }
        <Corner/>
      </Layer>
      <div aria-live="polite">
        if @now.is_speaking and @encounter is some(encounter) {
          <q class="speech" class.outcry={not @is_hidden}>
            {if @is_hidden { encounter.remark } else { encounter.outcry }}
          </q>
        } else if @now.is_chewing and @encounter is some(encounter) {
          <q class="speech afterward">"Hey! My {encounter.hat.title}!"</q>
        }
      </div>
    </div>
    <div class="rain"></div>
  </div>
}

view Patrol(now: Scene, hat: Hat) {
  <g class="patrol" transform="translate({now.keeper_x.to_fixed(2)} {pavement})">
    <Keeper
      is_walking={now.is_walking}
      is_startled={now.is_startled}
      is_inside_out={now.is_inside_out}
      transform="translate(0 {-now.keeper_lift}) rotate({now.keeper_tilt})"
    />
  </g>
  if now.tongue_tip is some(tip) {
    mouth = now.pose.mouth()
    <path
      class="tongue"
      d="M{mouth.x} {mouth.y}Q{mouth.x - (tip.y - mouth.y) / 20.0} {(mouth.y + tip.y) / 2.0} {tip.x} {tip.y - 0.4}"
    />
  }
  if now.hat_size > 0.0 {
    <Headgear
      hat={hat}
      transform="translate({now.hat.x} {now.hat.y}) rotate({now.hat_spin}) scale({now.hat_size})"
    />
  }
}

view Layer(children: view(), ...svg) {
  <svg class="layer" viewBox="-10 -12 32 28" aria-hidden="true" ...>children()</svg>
}
