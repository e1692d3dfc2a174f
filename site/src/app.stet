import ./views/stop { Stop }

view Page() {
  <main class="page light">
    <header class="masthead"><h1>"Gardens Along the Tramline"</h1></header>
    <Stop/>
  </main>
}
