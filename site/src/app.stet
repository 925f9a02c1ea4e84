import ./views/stage { Stage }

view Page() {
  <main class="page">
    <Stage/>
    <div class="notebook">
      <h1>"Put the Lid On"</h1>
    </div>
  </main>
}
