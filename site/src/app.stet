import icons { Icon }
import widgets/dialog
import ./keys
import ./progress
import ./views/help { Help }
import ./views/neon { NeonWord }
import ./views/panel { Panel }
import ./views/picker { SignPicker }
import ./views/sharing { Warnings }
import ./views/stage { Stage }

type Overlay = signs | help

view Page() {
  var overlay: Overlay? = none

  <main class="game dark" on.keydown={keys.press(event)}>
    <Stage/>
    <Warnings/>
    <header class="masthead">
      <Title/>
      <nav class="row">
        <button class="ghost" on.click={@overlay = :signs}><Icon name={icons.map}/>"Signs"</button>
        <button class="ghost" on.click={@overlay = :help}>
          <Icon name={icons.book_open}/>"Rules"
        </button>
        <button
          class="ghost icon"
          aria-label={if progress.has_sound { "Mute" } else { "Unmute" }}
          on.click={progress.set_sound(not progress.has_sound)}
        >
          <Icon name={if progress.has_sound { icons.volume_2 } else { icons.volume_x }}/>
        </button>
      </nav>
    </header>
    <Panel/>
    if @overlay == :signs { <SignPicker on.close={@overlay = none}/> }
    if @overlay == :help { <Help on.close={@overlay = none}/> }
    <dialog.ConfirmDialog/>
  </main>
}

view Title() {
  <h1>
    <svg viewBox="-1.5 -1.5 76 25" role="img" aria-label="Nothing Here but Signs">
      <NeonWord class="blue" word="NOTHING HERE" across={6.2}/>
      <NeonWord class="blue" word="BUT" across={6.2} transform="translate(0 13)"/>
      <NeonWord class="pink" word="SIGNS" across={6.0} transform="translate(22 10.5) scale(1.8)"/>
    </svg>
  </h1>
}
