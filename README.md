# A Tower of Bells

A game for the browser. You start with one bicycle bell, in a town where 36 people each have a tune
of their own. You win when all of them have heard theirs with no note missing, which takes about a
quarter of an hour. The page composes the tunes and synthesizes the bells.

    stet run --watch     # serves it at http://127.0.0.1:8080, and needs Node 22.15 or later
    stet test            # runs the tests, some of them in Chromium
    stet test --scripts  # also listens to the built page, and times it
    stet prove           # proves the claims
    stet release         # writes the site to site/dist

It's written in Stet, whose pages are experimental. It has been tried only in Chromium.

## How to play

- **Ring one of the day's three requests.** Notes that you don't own are drawn hollow, and are
  silent. Market day pays well for a patchy tune, and a wedding pays best for a whole one. Turn on
  *Keep ringing* to let the ringer choose.
- **Pick a bell from the rack,** which shows its price and what it would unlock. Every three
  semitones down, a bell weighs about twice as much and carries to one more paying street.
- **Recast or melt a bell** when your hooks are full, or build the next thing to hang them from: a
  handcart, a timber frame, a brick belfry, and at last the great tower.
- **Open the tune book** to see what each tune lacks, and to practice it for no fee.
- **Book a grand wedding** when you're invited, and retune for it. Rung whole, it wins a purse.
- ***Hear it again*** replays the tune that has just been rung, gaps and all.

Press `?` for help and the keys. While the foundry's list of jobs has the focus, a letter picks a job
instead, so R picks a *Recast* and M picks *Melt down*. That doesn't order it. The game is saved in
the browser.

## Grand weddings

- **The invitation.** Once any lamp is lit, each new day with no invitation or booking standing brings
  one, if anyone qualifies. They're in the tune book, have an unlit lamp, and have never invited you.
  Their tune has gaps, but the present building could ring it whole with the right bells. The one
  with the most gaps invites you, or the first by title on a tie.
- **Its terms.** The wedding is three days later, and its purse is 300 coins times the street's
  number. You can book on the invitation's day or the next, for a pledge of a third of the purse, and
  can't take that back. Otherwise it lapses, at no cost.
- **Getting ready.** Of the keys whose bells would fit the present building if it were empty, take
  the one whose missing bells weigh least, or the lowest on a tie. The card names those that are
  missing, and the rack marks all of that key's bronze bells. Every bill shows how many of the tune's
  notes would ring, before the job and after. That person's ordinary requests go on as usual.
- **The day.** The grand wedding is the first request, and the other two are other people's, for
  market day. It earns the ordinary wedding fee. If every note rings, you also get the purse and your
  pledge back, and the house wears bunting for good. If a note is missed, or you're paid for another
  request, the pledge is lost. Either way the booking ends.
- **While it's ringing,** its card and every bill go by that performance, in the tab that's ringing
  it. The card names the bells that the notes still to come lack in its key, and the rack marks that
  key's bronze bells. Once a note has been missed, or if the key needs a bell that doesn't exist, the
  card says that it can't be whole now, and no bell is marked.
- ***Keep ringing*** never books. On the day it takes the grand wedding if that would be whole, and
  otherwise switches itself off and says why.
- **Winning** takes only the 36 lamps, and leaves a booking standing.

## Hearing a tune again

- **Once a request or a practice has finished,** the sky has a *Hear it again* button, and R does the
  same. Neither works while any tune is ringing, or when the sky shows no tune. R works in the tune
  book too, and leaves it open.
- **A replay is the tune as it was rung,** with the same key, timing, notes and gaps. A bell that's
  been cast since fills no gap. Afterward the sky says how many notes rang, and the button is back.
- **Only bells that you own ever sound, even in a replay.** So the notes of a bell that you've melted
  or recast since are silent, drawn hollow and not counted. Every replay starts from the performance
  itself, so they come back if you cast that bell again.
- **It changes nothing in the saved game.** It earns nothing, lights no lamp, and leaves the day and
  any booking alone. A request or a practice cuts it short, *Keep ringing* waits for it, and muting
  silences it.
- **Each tab has its own last tune,** and forgets it on a reload, in a new town, at the winner's peal,
  or when the save can't be read.

## Keeping time

- **A late note doesn't make the rest late.** The notes after it make up the time, and none is cut by
  more than a third. That goes for requests, practice, replays and the winner's peal.
- **A tune that falls over half a second behind** goes on in tempo from where it was, and skips nothing.
- **The sound comes before the picture.** If two notes running are over 20 ms late, the bells, coins
  and notes are drawn without animation for the next five minutes.

## As a day ends

- **For one second, a click or a tap can't book, build or order,** since an invitation that comes or
  goes moves the page under the pointer. Those buttons are dimmed meanwhile. It's the same whichever
  tab ended the day, and for a press that begins in that second and ends after it.
- Ringing a request doesn't wait, and nor does the keyboard, whose focus moves with its button.

## Its rules

### Proved

These proofs cover what the game works out, and not what the page draws. So it's only tested that
cards, bills and the rack show these answers for the right tune, and that a button orders the job or
books the invitation that it shows.

**Ringing**

- **The ringer chooses the key that covers the most notes,** on the bells that you have as it's
  chosen, and takes the lowest if there's a tie. A repeated note counts each time. That holds for
  offers, requests and practice. So a new bell never leaves a tune with fewer notes, and the key always
  covers at least one.
- **Every note is shifted equally.** In a request or a practice, a note is struck exactly when you own
  its shifted pitch at that moment. No other bell stands in for it.
- **A replay stays in the key that was rung, and a note that was silent then is silent again.** Each
  other note that it comes to is struck exactly when you still own its bell. It's only tested that it
  replays the tab's last tune, and goes on to the last note.
- **A replay changes nothing in the saved game.**
- **The speaker is only asked to sound bells that you own,** once for each stroke, unless the page is
  muted. Strokes come only from a tune, its replay, the winner's peal or picking a bell.
- **The wait after a note makes up for its lateness,** by at most a third of its length, or is its
  full length after a long stall. It's only tested that every tune waits for just that long.

**Bronze and buildings**

- **Bronze is counted in whole pounds,** and every pound that you've bought is in a bell, spare, or
  lost in the furnace.
- **Recasting or melting loses exactly what its bill says:** a tenth of the old bell for recasting and
  a fifth for melting, rounded up. You pay 4 coins a pound, and only for the new bronze that you need.
- A job or a building goes through if it's possible and you can pay, unless the bill's bronze or price
  is out of date. One that's refused changes nothing.
- A job changes only its own bells, your bronze, your coins and the streets that its bell reaches.
  Building changes only your building and your coins.
- You never have more bells than hooks, or a bell too deep for your building. The buildings come in
  order, and the last can hold every bell. The bicycle bell needs no hook and can't be melted.
- **A bill's forecast is just what those tunes pay on market day,** before the job and after it. It
  counts every tune that would pay less, and names the one that loses most.
- ***Cheapest fix* names new bells that complete the tune, and a building that holds them** beside
  the present ones. No other fix has a lower price, or the same price in a lower key. It's only tested
  that this price is what you're really charged, with no spare bronze.

**Fees and lamps**

- There are always three requests. You're paid only for one of them, rung with that person's tune, in
  the town and on the day that it began. Being paid ends that day.
- The fee is what the streets in earshot give for each note that rang, times the occasion's rate. You
  get just what was offered, with any purse and pledge, unless your bells have changed since.
- A lamp is lit by a paid performance with no gaps, and by nothing else. An offer promises a lamp
  exactly when its notes would light one.
- No move puts out a lamp or loses a street. The game is won exactly when all 36 are lit.

**Grand weddings**

- Once a lamp is lit, each new day with no wedding standing brings an invitation for three days later,
  if anyone in the tune book qualifies. It's from the one with the most gaps, or the first by title.
  Working out who qualifies, and counting their gaps, is only tested.
- **A pledge is taken once.** You can book exactly when that invitation still stands, in that town, and
  you can pay. Booking changes only your coins and that invitation.
- **The pledge comes back, with the purse and bunting, exactly when the booked wedding is rung whole
  on its day.** Any other performance pays just its fee. The booking ends with that day, and bunting
  stays. Until then, no job, building or request changes the wedding's terms.
- **The bells that are chosen for a wedding make its tune whole, if you hang them before it begins.**
  The tune uses every one, and the present building would hold them if it were empty. No other key
  that fits lacks less bronze, or as little and is lower.
- **While it's ringing, you have every bell for it exactly when that performance will be whole** on
  the present bells. It can't be whole exactly when a note has been missed, or its key needs a bell
  that doesn't exist. Otherwise it lacks just the bells that its remaining notes do, and the bells to
  mark are just its key's bronze ones.
- A booked wedding is the first request on its day, and changes no other day's requests. It's only
  tested that the other two are other people's, and that a player who never books gets the same
  requests and fees as before there were grand weddings.
- On that day, the rule for *Keep ringing* picks the wedding if it would be whole, and otherwise
  nothing. It's only tested that *Keep ringing* follows this rule, switches itself off and never books.

**Clicks**

- Every booking, building and job first passes the check for a click that came too soon after a day's
  end. Which clicks that check lets through is only tested.

**Saving**

- *New town* erases the game only after you've said yes.
- The only other code that can write to the browser's storage is for the first save, a job, a
  building, a booking, a fee, muting and replacing an unreadable save. It's only tested that each
  saves what it should, and that an unreadable save is left alone until you say yes.

The proofs about sound, replays, clicks and saving, and that the page rings in the ringer's key, rest
on Stet's experimental model of a page. They're about the game as this tab last heard of it. Most
proofs leave out a move that stops with an error, as one would on a sum too large for 64 bits. Only a
save edited by hand could reach such a sum.

### Checked as the page runs

A save is checked each time that it's read. It's refused if its bronze doesn't add up, its bells
don't fit its building, it hasn't three requests, or its ending doesn't match its lamps. So is one
with negative coins or bronze, a day before the first, or a bell, street or person that doesn't exist.
So is one whose wedding doesn't suit its day, its requests or who has invited you, or that has bunting
on a house that's unlit or never invited you.

### Only tested

- The sound. test/listen.mjs presses each bell of the built page in Chromium, and renders what
  reaches the loudspeakers to memory. Each has to be at its own pitch in both ears, audible and
  unclipped, and silent if it's muted, not owned or struck during a simulated phone call. Nobody has
  yet judged it by ear, or tried a real phone.
- All that the page shows and draws, and that each control makes the move that it names.
- The timing of every tune and replay. test/tempo.mjs holds up the built page's strokes, stalls it
  and slows its processor. Also when a replay can begin, what cuts it short, and that *Keep ringing*
  waits for it.
- Saving, reloading, and two tabs that play at once.
- That a saved game keeps its tunes. A save holds only its town's seed, so rules/town.tests pins
  every name and note in 102 towns. A new composer would have to keep this one for old saves.
- The shape of the tunes, the tunes and notes that a job is said to add, and who asks each day.
- The figures in the tables of weights, buildings, streets and rates, which the proofs take as given.
- A player who follows the advice wins in 60 to 100 days, in the five towns that were tried.

## Where the brief was silent

- The key is chosen as a tune begins. A bell that's cast or melted partway through joins in or drops
  out at once, and the fee is for the notes that really rang.
- While a request is ringing, its card shows the notes that have rung, and those still to come that
  the present bells will ring in its key. So does a ringing tune's drawing in the tune book.
  A replay is followed only in the sky, since the cards and the book are about your present bells.
- A stroke that has begun rings out, even if you mute the page or melt its bell.
- While the browser holds the sound back, as in a phone call, the game goes on unheard. Only the
  latest stroke is played afterward, and only if it's no more than a second late.
- *New town* stops the tune, and turns off *Keep ringing*, in every tab.
- A street that has heard your bells goes on sending requests, even if you melt the bell that
  reached it. It pays only for notes that carry to it.
- A new game is saved as the page opens, and reloading during a tune leaves that day to be rung
  again. If two tabs ring the same day, the first to finish is paid.
- **A new bell can lower a fee,** since the ringer goes by notes and may move to a higher key. So
  every bill shows what the tunes now in the tune book would pay together on market day, before the
  job and after it. Tunes that the job would add aren't counted. If any would pay less, the bill says
  how many, and names the one that loses the most coins, or the first by title on a tie. The warning
  never blocks the job.
- ***Cheapest fix*** costs 4 coins a pound for its new bells, plus every building that it takes to
  hang them beside the present ones, by hooks and by depth. On a tie, it's the one in the lowest key.
  Spare bronze, melting and recasting aren't counted, so you may be able to do it for less.
- **If the save can't be read,** the page says so and offers a new town. Until you say yes, no move
  can be made and the saved text stays as it is. After a yes, it's kept in the browser as
  `game.unread`. A tab that's open stops its tune and *Keep ringing*, and asks too. If the save can
  be read again, the question goes and the tab shows that game. If the browser is too full to set the
  text aside, it stays where it is, and the new town is played unsaved.
- A grand wedding's other two requests are from the first two others who'd have asked that day.
- A ringing wedding's card names a bell even if it's too deep for your building, or has no hook.
- The marked bells follow your present bells and building, so a job or a building can move them.
- A request that went unpaid because another tab rang that day first can be heard again too.
- What was won or lost is said in the sky and in a notice, in the tab that rang it. The winner's
  message also counts weddings that are rung whole after the win.

## Limits

- **On a slow device, the first few notes can stumble.** With Chromium's processor slowed four times,
  Juno's Polka took 5.04 to 5.05 seconds for its proper 5.04, as a request, a practice or a replay. A
  reel of 42 notes on a full tower took its proper 8.40. Until the animation stopped, about three
  notes in, a note was up to 150 ms late. After that they were within about 10 ms, though a tune's
  second note can be later. Slowed twelve times, the polka still took 5.05. That Chromium had no GPU,
  and no real phone has been timed.
- A click with no press before it, as a screen reader may send, can be dropped once after a day ends.
- A browser may slow the timers of a hidden tab that's muted, and then its tunes drag.
- A browser that's killed may lose the last minute of play.
- A tab that's still running the page from before grand weddings drops them, and their bunting, when
  it saves. Reload any such tab.
- A save that was edited by hand is accepted if it passes the checks above, even one that was won on
  day −5. So is one with 2⁶³ − 1 coins, which then gets an error in place of each fee.

## The code

The page is all in site/src, and the scripts that listen to it and time it are in test/.

| Folder | What it has |
|-|-|
| rules/ | The game as plain functions, with their claims. Start at ringer.stet and tower.stet |
| state/ | The saved game, the tune that's playing, its metronome, and the ropes that sound the bells |
| sound/ | The synthesizer and the speaker |
| views/ | The controls |
| scene/ | The picture of the town |

It uses Stet's look, icons, dialogs, toasts, tooltips, shortcuts and data table. The foundry's short
list of jobs is the browser's own select.
