// A Tower of Bells. The rules are in rules/, what the page remembers is in state/, and what it
// shows is in views/.
import widgets/tooltips
import ./sound/speaker { BrowserSpeaker, Speaker }
import ./state/ropes
import ./views/request_board { RequestBoard }
import ./views/sky_score { SkyScore }
import ./views/top_bar { TopBar }

with Speaker = BrowserSpeaker {}

// No handler, action or task can go round `pull`, which sounds only bells that the player owns.
claim never uses Speaker.play except [ropes.pull]

view Page() {
  <div class="game dark">
    <TopBar/>
    <main>
      <div class="stage"><SkyScore/></div>
      <RequestBoard/>
    </main>
    <tooltips.Tooltips/>
  </div>
}
