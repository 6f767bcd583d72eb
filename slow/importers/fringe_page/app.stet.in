import ./fringe

var leg = 0.0

view Page() {
  <main>
    <h1>"{fringe.pixel([@leg], 360.0)}"</h1>
    <button on.click={@leg += 60.0}>"Lengthen"</button>
  </main>
}
