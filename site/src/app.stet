import ./dock { Dock }
import ./ending { Ending }
import ./game
import ./help { Help }
import ./keyboard
import ./stage { Stage }
import ./top_bar { TopBar }

view Page() {
  <main class="dark" on.keydown={keyboard.press(event)} on.keyup={keyboard.release(event)}>
    <TopBar/>
    if game.is_over {
      <Ending/>
    } else {
      <Stage/>
      <Dock/>
    }
    if game.is_paused { <Help/> }
  </main>
}
