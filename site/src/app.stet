// A Tower of Bells. The rules are in rules/, what the page remembers is in state/, and what it
// shows is in views/.
import ./views/request_board { RequestBoard }
import ./views/sky_score { SkyScore }
import ./views/top_bar { TopBar }

view Page() {
  <div class="game dark">
    <TopBar/>
    <main>
      <div class="stage"><SkyScore/></div>
      <RequestBoard/>
    </main>
  </div>
}
