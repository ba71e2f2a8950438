import ./machine { Machine }

view Page() {
  <main class="dark">
    <header><h1>"The Exact Change Pusher"</h1></header>
    <div class="machine"><Machine/></div>
  </main>
}
