// A Tower of Bells. The rules are in rules/, what the page remembers is in state/, and what it
// shows is in views/.
import widgets/toasts
import widgets/tooltips
import ./scene/scene { Scene }
import ./sound/speaker { BrowserSpeaker, Speaker }
import ./state/ropes
import ./views/foundry { Foundry }
import ./views/rack { Rack }
import ./views/request_board { RequestBoard }
import ./views/sky_score { SkyScore }
import ./views/top_bar { TopBar }

with Speaker = BrowserSpeaker {}

// No handler, action or task can go round `pull`, which sounds only bells that the player owns.
claim never uses Speaker.play except [ropes.pull]

view Page() {
  <div class="game dark">
    <TopBar/>
    <main>
      <div class="stage"><Scene/><SkyScore/></div>
      <RequestBoard/>
      <Rack/>
      <Foundry/>
    </main>
    <toasts.ToastList/>
    <tooltips.Tooltips/>
  </div>
}
