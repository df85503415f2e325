import ./dock { Dock }
import ./keyboard
import ./stage { Stage }

view Page() {
  <main class="dark" on.keydown={keyboard.press(event)} on.keyup={keyboard.release(event)}>
    <header><h1>"A Coin Comes to Rest"</h1></header>
    <Stage/>
    <Dock/>
  </main>
}
