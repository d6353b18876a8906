# Reviews

## 2027-01-08, at d6167d0

One small bug was found. No coins, bronze or saves went astray.

### What was tried

All of it was on the built page, in Chromium.

- Two whole games, in the towns of seeds 1 and 7, against a model written apart from the code: 158
  days, 60 jobs, 18 grand weddings and 66 replays, with reloads. The offers, fees, forecasts, furnace
  losses, marked bells and bells played all agreed, and no replay changed the save.
- Double clicks on *Melt down* and *Hear it again*, and jobs in mid-wedding.
- Two tabs ringing and replaying one wedding, and a bell melted while the ringing tab was frozen or
  had gone to another page.
- Saves that were cut short, empty or against the rules, and two unreadable saves in a row, both of
  which were kept. Storage that was full, which the page warns of, refused or cleared.
- Windows from 320 to 1920 pixels wide, and the largest tunes on a nearly full tower.

Nothing was judged by ear, or tried on a real phone.

### Bug: while a grand wedding is ringing, its card can name the wrong bell

**Input.** Put this in the browser's storage as `game`. It's Otto's booked day, on the handcart, with
A5 and B♭5 hung.

    {"seed":1,"day":5,"coins":200,"streets_known":2,"delighted":[0],"inviters":[4],
     "tower":{"building":"handcart","hung":[21,22],"bought":29},
     "wedding":{"person":4,"day":5,"is_booked":true},
     "requests":[{"person":4,"occasion":"wedding"},{"person":0,"occasion":"market"},
                 {"person":1,"occasion":"market"}]}

Pick B5 in the rack, press 1 to ring the wedding, and read its card. Cast B5 before the third note.

**The right answer.** README.md says, "While a grand wedding is ringing, its card and every bill go by
that performance, in its key". This one is up 3 semitones, where the only missing bell is G5. So the
card shouldn't say that it lacks B5, or that you have every bell while G5 is missing. Casting G5 at
the same moment rings all 16 notes, and pays 925.

**What it did.** The card said "Lacks B5". Once B5 was cast, it said "You have every bell for it",
under "12 of 16 notes". The wedding paid 17 coins, and the pledge of 200 was lost. The bill (12 → 12)
and the request's warning were right, and the card is wrong only for the few seconds of the tune.

### For the owner to decide

- **A replay drops the notes of a bell that has gone.** Ring Otto's wedding whole on A5 and B5, recast
  A5 as B♭5, and replay it: 12 of 16 notes ring. The ticket asks for the same notes, and SPEC.md says
  that only bells you own ever sound. The page follows SPEC.md, as README.md says. So retuning for the
  next wedding spoils the replay of the last.
- **R does nothing while the tune book is open,** though that's the only place to practice, and the
  button shows behind it. With the focus in the foundry's list of jobs, R picks a *Recast* job
  instead, but doesn't order it. README.md mentions neither.
- **A tab left open from before grand weddings wipes out a booking,** as README.md's limits say. I rang
  one request in a tab of 8ea01ab. The booking vanished from the newer tab, with its pledge of 200,
  and the newer tab gave no warning.
