# A Tower of Bells

This is a game for the browser, in which you grow from one bicycle bell to a tower of tuned bronze.
The 36 people of a town each have a tune of their own, and pay to hear it. The notes that you don't
own are silent, so the town's music fills in as you buy bells. You win when everyone has heard their
tune whole, which takes about a quarter of an hour. The page composes the tunes and synthesizes the
sound.

    stet run --watch     # serves it at http://127.0.0.1:8080, and needs Node 22.15 or later
    stet test            # runs the tests, some of them in Chromium
    stet test --scripts  # also listens to the built page, and times it
    stet prove           # proves the claims
    stet release         # writes the site to site/dist

It's written in Stet, whose pages are experimental, and has been tried only in Chromium.

## How to play

Each day you ring one of three requests, or turn on *Keep ringing* to let the ringer choose. Pick a
bell in the rack to see its price and what it would unlock, and order it at the foundry. Each bronze
bell needs a hook, so when yours are full, recast or melt a bell, or build something larger. The tune
book shows what each tune lacks, and lets you practice it for no fee. Winning brings fireworks and a
peal of your bells. Press `?` for help and the keys.

### A first few moves

Every new town is different. To get the one below, open the page in a private window, so that no game
of yours is replaced, and paste this into the browser's console:

    localStorage.game = '{"seed":1,"requests":[{"person":1,"occasion":"market"},' +
      '{"person":3,"occasion":"wedding"},{"person":0,"occasion":"market"}]}'; location.reload()

1. You have 35 coins. Ring Olive's Rhyme, of which your one bell plays 10 notes in 20. It pays 20.
2. B♭5 is already picked, so press *Cast B♭5* once it's no longer dimmed. That leaves 3 coins, and
   Hugo's offer goes up from 18 to 34.
3. Ring Hugo's Polka. Of its 22 notes, 17 ring, and you have 37 coins.
4. Olive asks again, for a wedding, and her tune is now whole. Ring it for 100. She lights the first
   lamp, and Juno invites you to a grand wedding.

## The rules

In each part below, the rules in the list headed **Proved** hold for every input. The rest are only
tested. [What the proofs cover](#what-the-proofs-cover) says where they stop.

### Ringing

The key is chosen as a tune begins. A bell that's cast or melted partway through joins in or drops
out at once, but a stroke that has begun rings out, even if you mute the page or melt its bell.

Missing notes are drawn hollow. While a tune is ringing, its request's card and its drawing in the
tune book show the notes that have rung, and those to come that your bells will ring in its key.

One thing rings at a time. No other tune can begin during a request, but a request or a practice cuts
short a practice, a replay or the winner's peal. *Keep ringing* waits for any tune to end, and the
peal switches it off.

While the browser holds the sound back, as in a phone call, the game goes on unheard. Only the latest
stroke is played afterward, and only if it's no more than a second late.

**Proved**

- The ringer chooses the key in which your bells cover the most notes, and the lowest on a tie. A
  repeated note counts each time. That holds for offers, requests and practice, so a new bell never
  leaves a tune with fewer notes, and the key always covers at least one.
- Every note is shifted equally. In a request or a practice, it's struck exactly when you own its
  shifted pitch at that moment, and no other bell stands in for it.
- The speaker is only asked to sound bells that you own, once for each stroke, unless the page is
  muted. Strokes come only from a tune, its replay, the winner's peal or picking a bell.

### Fees and lamps

Market day pays well for a patchy tune, and a wedding pays best for a whole one. A street that has
heard your bells goes on sending requests, even if you melt the bell that reached it.

**Proved**

- There are always three requests. You're paid only for one of them, rung with that person's tune, in
  the town and on the day that it began. Being paid ends that day.
- The fee is what the streets in earshot give for each note that really rang, times the occasion's
  rate. You get just what was offered, with any purse and pledge, unless your bells have changed.
- A person's lamp is lit by a paid performance with no gaps, and by nothing else. An offer promises a
  lamp exactly when its notes would light one.
- No move puts out a lamp or loses a street. The game is won exactly when all 36 lamps are lit.

### Bronze and buildings

Every three semitones down, a bell weighs about twice as much and carries to one more paying street.
After the bicycle come a handcart, a timber frame, a brick belfry and the great tower.

A new bell can lower a fee, since the ringer goes by notes and may move to a higher key. So every bill
has a forecast for the tunes now in the tune book, without those that its job would add. Its warning
never blocks the job.

The tune book's *Cheapest fix* is priced by its new bronze, plus every building on the way to one that
has the hooks and the depth for it. That's what you're charged if you have no spare bronze. Melting
and recasting aren't counted either, so you may be able to do it for less.

**Proved**

- Bronze is counted in whole pounds. Every pound that you've bought is in a bell, spare, or lost in
  the furnace.
- A job loses exactly what its bill says: a tenth of the old bell for recasting and a fifth for
  melting, rounded up. You pay 4 coins a pound, and only for the new bronze that you need.
- A job or a building goes through if it's possible and you can pay, unless the bill's bronze or price
  is out of date. One that's refused changes nothing.
- A job changes only its own bells, your bronze, your coins and the streets that its bell reaches.
  Building changes only your building and your coins.
- You never have more bells than hooks, or a bell too deep for your building. The buildings come in
  order, and the last can hold every bell. The bicycle bell needs no hook and can't be melted.
- A forecast is just what its tunes pay together on market day, before the job and after it. It counts
  those that would pay less, and names the one that loses the most coins, or the first by title on a
  tie.
- *Cheapest fix* names new bells that complete the tune, and a building that holds them beside the
  present ones. No other fix has a lower price, or the same price in a lower key.

### Grand weddings

Someone qualifies to invite you if they're in the tune book, have an unlit lamp and have never invited
you. Their tune must have gaps, and be one that your building could ring whole with the right bells.
A booking can't be taken back, and winning the game leaves it standing. An invitation that isn't
booked lapses at no cost, and changes no request or fee.

The wedding's card names the bells that it lacks, and the rack marks all the bronze bells of its key.
A job or a building can move those marks. Every bill shows how many of the tune's notes would ring,
before the job and after it. While the wedding is ringing, all three go by that performance, in the
tab that's ringing it. The card then names a bell even if it's too deep or has no hook. If the wedding
can't be whole, the card says so, and no bell is marked.

On the day, the other two requests are for market day, from the first two others who'd have asked.
What was won or lost is said in the sky and in a notice, in the tab that rang. The winner's message
counts the weddings that were rung whole, even after the win.

*Keep ringing* never books. On the day it goes by the last rule below, and if that picks nothing, it
switches itself off and says why.

**Proved**

- Once a lamp is lit, each new day with no invitation or booking standing brings an invitation, if
  anyone qualifies. It's from the one with the most gaps, or the first by title on a tie. Working out
  who qualifies, and counting their gaps, is only tested.
- The wedding is three days later. Its purse is 300 coins times the street's number, and its pledge is
  a third of that. No job, building or request changes those terms.
- You can book on the invitation's day or the next, exactly when it still stands, in that town, and
  you can pay the pledge. It's taken once, and booking changes only your coins and that invitation.
- A booked wedding is the first request on its day, and changes no other day's requests. It earns the
  ordinary wedding fee. The booking ends with that day, whichever request you're paid for.
- You get the purse and your pledge back, and the house wears bunting for good, exactly when the
  booked wedding is rung whole on its day. Otherwise the pledge is lost.
- Before it begins, its key is chosen from those whose bells would fit your building if it were empty.
  It's the one whose missing bells weigh least, or the lowest on a tie. The tune uses all of those
  bells, and is whole if you hang them before it begins.
- While it's ringing, it can't be whole exactly when a note has been missed, or its key needs a bell
  that doesn't exist. Otherwise its bells are just that key's bronze ones, and it lacks just those
  that its remaining notes do. It lacks none exactly when it will be whole on your present bells.
- On its day, the rule for *Keep ringing* picks the wedding if it would be whole, and otherwise
  nothing.

### Hearing a tune again

Once a request or a practice has finished, *Hear it again* or R replays it to its last note, in the
same time. That includes a request that went unpaid because another tab rang the day first. Neither
works while any tune is ringing, or when the sky shows no tune.

A replay is followed only in the sky, since the cards and the book are about your present bells.
Afterward the sky says how many notes rang, and the button is back. The notes of a bell that has gone
are drawn hollow and not counted. Every replay starts from the performance itself, so they come back
if you cast that bell again. Each tab has its own last tune, and forgets it on a reload, in a new
town, at the winner's peal, or when the save can't be read.

**Proved**

- A replay stays in the key that was rung, and a note that was silent then is silent again, whatever
  has been cast since. Each other note that it comes to is struck exactly when you still own its bell.
- A replay changes nothing in the saved game.

### Keeping time

Requests, practice, replays and the winner's peal all wait between notes as below, and skip none. The
sound comes before the picture: if two notes running are over 20 ms late, the bells, coins and notes
are drawn without animation for the next five minutes.

**Proved**

- The wait after a note makes up for its lateness, by at most a third of its length. If the tune has
  fallen over half a second behind, the wait is its full length, and it goes on in tempo from there.

### Clicks and keys

An invitation that comes or goes moves the page under the pointer. So for one second after any tab
ends a day, a click or a tap can't book, build or order, and those buttons are dimmed. That includes a
press that begins in that second and ends after it. Ringing a request doesn't wait, and nor does the
keyboard, whose focus moves with its button.

In the tune book, R is the only shortcut that works, and it leaves the book open. While the foundry's
list of jobs has the focus, a letter picks a job without ordering it, so R picks a *Recast* and M
picks *Melt down*.

**Proved**

- Every booking, building and job first passes the check for a click that came too soon. Which clicks
  that check lets through is only tested.

### Saving

The game is saved in the browser, and a new one is saved as the page opens. Reloading during a tune
leaves that day to be rung again. If two tabs ring the same day, the first to finish is paid. *New
town* stops the tune, and turns off *Keep ringing*, in every tab.

A save is checked each time that it's read. It's refused if its bronze doesn't add up, its bells don't
fit its building, it hasn't three requests, or its ending doesn't match its lamps. So is one with
negative coins or bronze, a day before the first, or a bell, street or person that doesn't exist. So
is one whose wedding doesn't suit its day, its requests or who has invited you, or that has bunting on
a house that's unlit or never invited you.

If the save can't be read, every open tab stops its tune and *Keep ringing*, says so, and offers a new
town. Until you say yes, no move can be made and the saved text stays as it is. If it can be read
again, the question goes and the tab shows that game. After a yes, the text is kept in the browser as
`game.unread`. If the browser is too full for that, it stays where it is, and the new town is played
unsaved.

**Proved**

- *New town* erases the game only after you've said yes.
- The only other code that can write to the browser's storage is for the first save, a job, a
  building, a booking, a fee, muting and replacing an unreadable save. It's only tested that each
  saves what it should.

## What the proofs cover

They cover what the game works out, and not what the page draws. The proofs about sound, replays,
clicks and saving, and that the page rings in the ringer's key, rest on Stet's experimental model of a
page. They're about the game as this tab last heard of it. Most proofs leave out a move that stops
with an error, as one would on a sum too large for 64 bits. Only a save edited by hand could reach
such a sum.

These are only tested too:

- The page shows the proved answers for the right tune, and each control makes the move that it names,
  on the job or the invitation that it shows.
- Each bell is at its own pitch in both ears, audible and unclipped, and silent if it's muted, not
  owned or struck during a simulated phone call. To check that, test/listen.mjs presses each bell of
  the built page in Chromium, and renders what reaches the loudspeakers to memory.
- The built page keeps time when test/tempo.mjs holds up its strokes, stalls it or slows its processor.
- A saved game keeps its tunes. It holds only its town's seed, so rules/town.tests pins every name and
  note in 102 towns. A new composer would have to keep this one for old saves.
- Tests alone check the shape of the tunes, the tunes and notes that a job is said to add, who lives
  where, and who asks each day. The proofs take the tables of weights, buildings, streets and rates as
  given.
- A player who follows the advice wins in 60 to 100 days, in the five towns that were tried.

## Limits

- Nobody has yet judged the sound by ear, or tried a real phone.
- On a slow device, the first three or so notes can be up to 150 ms late, until the animation stops.
  After that they're within about 10 ms, though a tune's second note can be later. That was measured
  in Chromium with no GPU and its processor slowed four times. Juno's Polka took 5.04 to 5.05 seconds
  for its proper 5.04, and a reel of 42 notes on a full tower took its proper 8.40. Slowed twelve
  times, the polka still took 5.05.
- A click with no press before it, as a screen reader may send, can be dropped once after a day ends.
- A browser may slow the timers of a hidden tab that's muted, and then its tunes drag.
- A browser that's killed may lose the last minute of play.
- A tab that's still running the page from before grand weddings drops them, and their bunting, when
  it saves. Reload any such tab.
- A save that was edited by hand is accepted if it passes the checks above, even one that was won on
  day −5. So is one with 2⁶³ − 1 coins, which then gets an error in place of each fee.

## The code

The page is all in site/src, and the scripts that listen to it and time it are in test/.

| Folder | What it has |
|-|-|
| rules/ | The game as plain functions, with their claims. Start at ringer.stet and tower.stet |
| state/ | What the page remembers and does. Start at saved.stet, stage.stet and shop.stet |
| sound/ | The synthesizer and the speaker |
| views/ | The controls |
| scene/ | The picture of the town |

The tests write their saves with rules/saves.tests, and share their steps in helpers.tests.

It uses Stet's look, icons, dialogs, toasts, tooltips, shortcuts and data table. The foundry's short
list of jobs is the browser's own select.
