import ./views/pattern_panel { PatternPanel }
import ./views/sand_panel { SandPanel }
import ./views/stage { Stage }

view Page() {
  <main class="dark">
    <div class="studio">
      <header class="title">
        <h1>"Sand on a Trembling Plate"</h1>
        <p>"Sand dances off the parts that shake, and gathers along the lines that stay still."</p>
      </header>
      <div class="left"></div>
      <div class="middle"><Stage/></div>
      <div class="right"><PatternPanel/><SandPanel/></div>
    </div>
  </main>
}
