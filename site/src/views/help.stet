// How to play, and the keyboard's shortcuts.
import widgets/dialog
import widgets/shortcuts { Command }

pub type Shortcut = ring(Int) | replay | keep_ringing | tune_book | mute | help

pub const commands: List<Command<Shortcut>> = [
  Command { id: :ring(0), label: "Ring the first request", keys: "1" },
  Command { id: :ring(1), label: "Ring the second", keys: "2" },
  Command { id: :ring(2), label: "Ring the third", keys: "3" },
  Command { id: :replay, label: "Hear it again", keys: "r" },
  Command { id: :keep_ringing, label: "Keep ringing, or stop", keys: "k" },
  Command { id: :tune_book, label: "Open the tune book", keys: "b" },
  Command { id: :mute, label: "Mute or unmute", keys: "m" },
  Command { id: :help, label: "Show this help", keys: "?" },
]

pub view Help(on.close) {
  <dialog.Dialog class="help" aria-label="How to play" on.close={on.close()}>
    <header class="row">
      <h2>"How to play"</h2>
      <button class="small end" on.click={on.close()}>"Close"</button>
    </header>
    <p>
      <strong>"Ring one request a day. "</strong>
      "The ringer shifts the whole tune into the key where your bells cover the most notes, and "
      "takes the lowest key if there's a tie. Hollow notes are missing. They're silent, and earn nothing."
    </p>
    <p>
      <strong>"Buy the bells that unlock the most. "</strong>
      "Each bell shows how many more tunes it would make whole, or else that it reaches a new "
      "street, or how many notes (♪) it would fill in. Hooks are few, so choose well."
    </p>
    <p>
      <strong>"Go deeper. "</strong>
      "Every three semitones down, a bell weighs twice as much and carries one street farther. "
      "Each street pays for every note that it hears, and has four more tunes to ask for."
    </p>
    <p>
      <strong>"Change your mind. "</strong>
      "Recasting a bell loses a tenth of its bronze, and melting it down loses a fifth, rounded up "
      "to a whole pound. Any spare bronze goes into your next bell."
    </p>
    <p>
      <strong>"Light every lamp. "</strong>
      "A house lights up when its owner first hears their tune whole."
    </p>
    <p>
      <strong>"Book grand weddings. "</strong>
      "Once a lamp is lit, you may be invited to one, three days ahead. Book that day or the next, by "
      "pledging a third of its purse, and hang the bells that the rack marks with a heart. Ring it "
      "whole on its day to win the purse, your pledge back and bunting for the house. Miss a note, or "
      "ring another request that day, and the pledge is lost. Keep ringing never books, and stops at "
      "a grand wedding that has gaps."
    </p>
    <shortcuts.Sheet class="wide-only" commands={commands}/>
  </dialog.Dialog>
}
