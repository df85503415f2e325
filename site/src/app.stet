import ./stage { Stage }

view Page() {
  <main class="dark">
    <header><h1>"A Coin Comes to Rest"</h1></header>
    <Stage/>
  </main>
}
