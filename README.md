# A Tower of Bells

A game for the browser. You start with one bicycle bell, in a town where 36 people each have a tune
of their own. You win when all of them have heard theirs with no note missing, which takes about a
quarter of an hour. The page composes the tunes and synthesizes the bells.

    stet run --watch    # serves it at http://127.0.0.1:8080, and needs Node 22.15 or later
    stet test           # runs the tests, some of them in Chromium
    stet prove          # proves the claims
    stet release        # writes the site to site/dist

It's written in Stet, whose pages are experimental. It has been tried only in Chromium.

## How to play

- **Ring one of the day's three requests.** Notes that you don't own are drawn hollow, and are
  silent. Market day pays well for a patchy tune, and a wedding pays best for a whole one. Turn on
  *Keep ringing* to let the ringer choose.
- **Pick a bell from the rack,** which shows its price and what it would unlock. Every three
  semitones down, a bell weighs about twice as much and carries to one more paying street.
- **Recast or melt a bell** when your hooks are full, or build the next thing to hang them from: a
  handcart, a timber frame, a brick belfry, and at last the great tower.
- **Open the tune book** to see what each tune lacks, and to practice it for no fee.

Press `?` for help and the keys. The game is saved in the browser.

## Its rules

These are proved.

- **The ringer chooses the key that covers the most notes,** out of every possible shift, and takes
  the lowest if there's a tie. A repeated note counts each time. So a new bell never leaves a tune
  with fewer notes, and no tune is all silence.
- **Every note is shifted equally.** The ringer strikes a note exactly when you own its shifted
  pitch, and never uses another bell in its place.
- **Only bells that you own sound.** Just one function can reach the speaker, and it does so only
  after finding that the bell is yours.
- **Bronze is counted in whole pounds,** and every pound that you've bought is in a bell, spare, or
  lost in the furnace.
- **Recasting or melting loses exactly what its quote says,** and costs exactly its price. A quote
  that's out of date is refused, and a refused job changes nothing. That the page draws the same
  quote that it orders is only tested.
- You never have more bells than hooks, or a bell too deep for your building. The bicycle bell needs
  no hook and can't be melted.
- A performance is paid only on the day that it began, and paying it ends that day. Someone counts
  as having heard their tune only after a performance with no gaps.
- *New town* erases the game only after you've said yes.

The claims about the speaker and *New town* rest on Stet's experimental model of a page. The others
say nothing about a sum too large for 64 bits, which only a save edited by hand could reach.

These are only tested.

- All that the page shows and draws, and that it hands the rules your current bells.
- Recasting loses a tenth of the old bell and melting a fifth, each rounded up.
- The fees, the advice in the rack and the tune book, and who asks for a tune each day.
- The shape of the tunes, and that a bell's sound is in tune. The sound has been measured, but
  nobody has yet judged it by ear.
- A player who follows the advice wins in 60 to 100 days, in the five towns that were tried.

## Where the brief was silent

- The key is chosen as a tune begins. A bell that's cast or melted partway through joins in or drops
  out at once, and the fee is for the notes that really rang.
- The ringer goes by notes and not by money, so a new high bell can move a tune into a key that
  pays less.
- A street that has heard your bells goes on sending requests, even if you melt the bell that
  reached it. It pays only for notes that carry to it.
- Reloading during a tune leaves that day to be rung again. If two tabs ring the same day, the first
  to finish is paid. A save that can't be read gives a new game.

## The code

It's all in site/src.

| Folder | What it has |
|-|-|
| rules/ | The game as plain functions, with their claims. Start at ringer.stet and tower.stet |
| state/ | The saved game, the tune that's playing, and the ropes that sound the bells |
| sound/ | The synthesizer and the speaker |
| views/ | The controls |
| scene/ | The picture of the town |

It uses Stet's look, icons, dialogs, toasts, tooltips, shortcuts and data table. The foundry's short
list of jobs is the browser's own select.
