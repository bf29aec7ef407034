import ./views/stage { Stage }

view Page() {
  <main class="dark">
    <h1>"The Sea Wall Organ"</h1>
    <Stage/>
  </main>
}
