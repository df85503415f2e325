import browser
import widgets/dialog
import ./dock { Dock }
import ./ending { Ending }
import ./fingers
import ./game
import ./guide { Guide }
import ./help { Help }
import ./keyboard
import ./results { BrowserScorebook }
import ./rules/evening { Evening }
import ./rules/hoard { deposit_for }
import ./rules/progress { Progress }
import ./rules/teller { Savings, Scorebook, play_tick }
import ./savings { BrowserSavings }
import ./sound
import ./stage { Stage }
import ./top_bar { TopBar }

with Savings = BrowserSavings {}
with Scorebook = BrowserScorebook {}

// No handler or task can play a tick without telling the savings, tell them of anything else, or
// make a deposit in another way.
claim never uses Evening.step except [play_tick]
claim never uses Savings.record except [play_tick]
claim never uses deposit_for except [Savings.record]

// Nor can one start an evening without asking whether its day is open, or record a result itself.
claim never uses Evening.new except [Progress.begin]
claim never uses Scorebook.record except [play_tick]
claim never uses results.save except [Scorebook.record]

// Only the mute button may save a text, apart from results.save, which claims to keep to its own.
// refuses_earlier_hoard only reads, but by the browser's own API, where any call counts as a write.
claim never uses Storage.set except [
  Storage.set_file,
  sound.toggle,
  results.save,
  savings.refuses_earlier_hoard,
]

view Page() {
  <main
    class="dark"
    on.mount={fingers.listen(element)}
    on.keydown={keyboard.press(event)}
    on.keyup={keyboard.release(event)}
    on.pointerdown={keyboard.hear_pointer(event)}
  >
    <TopBar/>
    if game.is_over {
      <Ending/>
    } else {
      <Stage/>
      <Dock/>
    }
    if game.cover == :help { <Help/> }
    if game.cover == :guide { <Guide/> }
    <dialog.ConfirmDialog/>
  </main>
}
