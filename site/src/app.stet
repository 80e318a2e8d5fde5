import ./play_view { Play }

view Page() {
  <div class="theater dark">
    <header class="bar"><h1>"Same Steps, Different Word"</h1></header>
    <main class="house"><Play/></main>
  </div>
}
