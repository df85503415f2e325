import ./dock { Dock }
import ./keyboard
import ./stage { Stage }
import ./top_bar { TopBar }

view Page() {
  <main class="dark" on.keydown={keyboard.press(event)} on.keyup={keyboard.release(event)}>
    <TopBar/>
    <Stage/>
    <Dock/>
  </main>
}
