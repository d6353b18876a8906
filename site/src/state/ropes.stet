// The one way to make a bell sound, whether for a tune or for a click.
import storage
import ../rules/pitch { Pitch, bicycle_bell }
import ../sound/speaker { Speaker }
import ./saved

live muted = storage.slot("muted", false)
pub live is_muted = @muted.value

pub fn toggle_sound() { @muted.set(not @is_muted) }

// Each pull has a new number, so that a bell's swing starts again when it's struck twice.
pub data Pull { key number: Int, bell: Pitch, is_paid: Bool }

// The latest pulls, for the picture to animate. Any earlier ones have come to rest.
pub var pulls: List<Pull> = []
const pulls_kept = 14

pub fn latest_pull(bell: Pitch) -> Int? { @pulls.last_where(it => it.bell == bell)?.number }

pub fn prepare(bell: Pitch) {
  if saved.owns(bell) and not @is_muted { Speaker.prepare(bell) }
}

pub fn pull(bell: Pitch, is_paid: Bool = false) {
  // Only a bell that's owned sounds. This names the saved tower, so it doesn't trust `saved.owns`.
  claim before Speaker.play(sounded) {
    sounded == bell and (bell == bicycle_bell or saved.game.tower.hung.has(bell))
  }

  // A bell that's owned does sound, once, unless the page is muted.
  claim Speaker.play.calls.size
    == if old (saved.game.tower.owns(bell) and not @is_muted) { 1 } else { 0 }

  if not saved.owns(bell) { return }
  if not @is_muted { Speaker.play(bell) }
  @pulls.push(Pull { number: (@pulls.last()?.number else 0) + 1, bell, is_paid })
  if @pulls.size > pulls_kept { _ = @pulls.remove(0) }
}
