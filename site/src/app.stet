import ./lesson { Lesson }

view Page() {
  <div class="studio dark">
    <header class="masthead"><h1>"Flashes on the Wheel"</h1></header>
    <main><Lesson/></main>
  </div>
}
