import ./views/neon { NeonWord }
import ./views/panel { Panel }
import ./views/picker { SignPicker }
import ./views/stage { Stage }

view Page() {
  var is_picking = false

  <main class="game dark">
    <Stage/>
    <header class="masthead">
      <Title/>
      <nav class="row"><button on.click={@is_picking = true}>"Signs"</button></nav>
    </header>
    <Panel/>
    if @is_picking { <SignPicker on.close={@is_picking = false}/> }
  </main>
}

view Title() {
  <h1>
    <svg viewBox="-1.5 -1.5 76 25" role="img" aria-label="Nothing Here but Signs">
      <NeonWord class="blue" word="NOTHING HERE" across={6.2}/>
      <NeonWord class="blue" word="BUT" across={6.2} transform="translate(0 13)"/>
      <NeonWord class="pink" word="SIGNS" across={6.0} transform="translate(22 10.5) scale(1.8)"/>
    </svg>
  </h1>
}
