import ./play_view { Play }
import ./stage_view { Stage }

view Page() {
  <div class="theater dark">
    <header class="bar"><h1>"Same Steps, Different Word"</h1></header>
    <Stage/>
    <main class="house"><Play/></main>
  </div>
}
