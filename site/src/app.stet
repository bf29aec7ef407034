import ./views/heard { Heard }
import ./views/stage { Stage }
import ./views/wall { Wall }

view Page() {
  <main class="dark">
    <header><h1>"The Sea Wall Organ"</h1></header>
    <div class="instrument">
      <div class="scene">
        <Wall><Heard/></Wall>
        <Stage/>
      </div>
    </div>
  </main>
}
