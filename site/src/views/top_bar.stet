// The title, and the figures that the player keeps an eye on.
import icons { Icon }
import ../rules/town { population }
import ../state/saved

pub view TopBar() {
  <header>
    <h1><Icon name={icons.bell_ring}/>"A Tower of Bells"</h1>
    <dl>
      <div><dt>"Coins"</dt><dd id="coins">{saved.game.coins.with_commas()}</dd></div>
      <div>
        <dt>"Spare bronze"</dt><dd id="yard">"{saved.game.tower.yard.with_commas()} lb"</dd>
      </div>
      <div>
        <dt>"Heard whole"</dt><dd id="delighted">"{saved.game.delighted.size} of {population}"</dd>
      </div>
    </dl>
  </header>
}
