# Reviews

## 2027-01-08, at d6167d0

One small bug was found. No coins, bronze or saves went astray.

### What was tried

All of it was on the built page, in Chromium.

- Two whole games, in the towns of seeds 1 and 7, against a model written apart from the code: 158
  days, 60 jobs, 18 grand weddings and 66 replays, with reloads. The offers, fees, forecasts, furnace
  losses, marked bells and bells played all agreed, and no replay changed the save.
- Double clicks on *Melt down* and *Hear it again*, and jobs in mid-wedding.
- Two tabs ringing and replaying one wedding, and a bell melted while the ringing tab was frozen or
  had gone to another page.
- Saves that were cut short, empty or against the rules, and two unreadable saves in a row, both of
  which were kept. Storage that was full, which the page warns of, refused or cleared.
- Windows from 320 to 1920 pixels wide, and the largest tunes on a nearly full tower.

Nothing was judged by ear, or tried on a real phone.

### Bug: while a grand wedding is ringing, its card can name the wrong bell

**Input.** Put this in the browser's storage as `game`. It's Otto's booked day, on the handcart, with
A5 and B♭5 hung.

    {"seed":1,"day":5,"coins":200,"streets_known":2,"delighted":[0],"inviters":[4],
     "tower":{"building":"handcart","hung":[21,22],"bought":29},
     "wedding":{"person":4,"day":5,"is_booked":true},
     "requests":[{"person":4,"occasion":"wedding"},{"person":0,"occasion":"market"},
                 {"person":1,"occasion":"market"}]}

Pick B5 in the rack, press 1 to ring the wedding, and read its card. Cast B5 before the third note.

**The right answer.** README.md says, "While a grand wedding is ringing, its card and every bill go by
that performance, in its key". This one is up 3 semitones, where the only missing bell is G5. So the
card shouldn't say that it lacks B5, or that you have every bell while G5 is missing. Casting G5 at
the same moment rings all 16 notes, and pays 925.

**What it did.** The card said "Lacks B5". Once B5 was cast, it said "You have every bell for it",
under "12 of 16 notes". The wedding paid 17 coins, and the pledge of 200 was lost. The bill (12 → 12)
and the request's warning were right, and the card is wrong only for the few seconds of the tune.

### For the owner to decide

- **A replay drops the notes of a bell that has gone.** Ring Otto's wedding whole on A5 and B5, recast
  A5 as B♭5, and replay it: 12 of 16 notes ring. The ticket asks for the same notes, and SPEC.md says
  that only bells you own ever sound. The page follows SPEC.md, as README.md says. So retuning for the
  next wedding spoils the replay of the last.
- **R does nothing while the tune book is open,** though that's the only place to practice, and the
  button shows behind it. With the focus in the foundry's list of jobs, R picks a *Recast* job
  instead, but doesn't order it. README.md mentions neither.
- **A tab left open from before grand weddings wipes out a booking,** as README.md's limits say. I rang
  one request in a tab of 8ea01ab. The booking vanished from the newer tab, with its pledge of 200,
  and the newer tab gave no warning.

## 2027-01-08, second review, at 083eed6

Two small bugs were found, both about timing. No save or bronze went astray. The code hasn't changed
since the review above, so its bug and its questions still stand.

### What was tried

It looked where the first review didn't. All but the last of these were on the built page, in Chromium.

- The keyboard alone, with held keys, Caps Lock and modifiers. Double taps, a double click on a
  dialog's *Close* over a *Ring* button, and Escape again and again at an unreadable save.
- What moves under the pointer as a day ends, and when each stroke starts, also on a slowed processor.
- Sound that's interrupted, refused, closed in mid-tune or missing, and at 8 and 192 kHz. The wedding
  was rung and paid each time.
- A save made by the first finished version (843007b), which plays on. Five days and a booking with
  the storage full, which were all saved once there was room.
- Twenty *Cheapest fixes* in two towns, bought by the page's buttons. Each cost just what it said, and
  left no gaps. Also each way to sort the tune book, and high-contrast colors.
- *Keep ringing* in a hidden tab, and for 125 days on a full tower, with little growth in memory.
- The composer. In 6,000 towns, every tune has at least two pitches and ends on its keynote. In 3,000,
  no two people share a tune.

Nothing was judged by ear, or tried on a real phone.

### Bug: a click that's meant for *Build* can book a wedding, which can't be taken back

**Input.** Put this in the browser's storage as `game`, in a window of 1920 by 950.

    {"seed":1,"day":5,"coins":850,"streets_known":2,"delighted":[0],
     "tower":{"building":"handcart","hung":[21,22],"bought":29},
     "requests":[{"person":0,"occasion":"market"},{"person":1,"occasion":"market"},
                 {"person":2,"occasion":"wedding"}]}

Ring Olive's Rhyme, whose 60 coins will pay for the timber frame. Rest the pointer on the middle of
*Build a timber frame*, and click as soon as the fee is paid.

**The right answer.** The frame is built for 900, or else nothing happens. The player hasn't had time
to read an invitation, and its pledge can't be taken back.

**What it did.** As the day ended, Cyril's invitation pushed the rack down, and *Book for 200* appeared
just where *Build* had been. The click booked it, leaving 710 coins and the handcart. That happened
with clicks 0.05 and 0.3 seconds after the fee, and also at 1920 by 1000 and by touch at 820 by 1180.
At 1280 by 800 and 1536 by 730, the same click did nothing.

### Bug: on a slow device, tunes drag unevenly, and a replay isn't in the time that was rung

**Input.** Put this in the browser's storage as `game`, at 1280 by 800, and slow the processor four
times in Chromium's developer tools. Practice Juno's Polka from the tune book, close the book, and
press R.

    {"seed":1,"streets_known":7,
     "tower":{"building":"belfry","hung":[5,7,9,10,12,14,16,17,19,21,22],"bought":1848},
     "requests":[{"person":0,"occasion":"market"},{"person":1,"occasion":"market"},
                 {"person":2,"occasion":"market"}]}

**The right answer.** README.md says that a replay has "the same key, timing, notes and gaps". Both
should take about 5.0 seconds from the first stroke to the last, with short notes of 180 ms.

**What it did.** In three runs, the practice took 7.7 to 7.9 seconds, and its replay 6.2 to 6.6. The
practice's short notes lasted anywhere from 240 to 400 ms. With 20 bells in the great tower, Dinah's Jig
took 14.2 seconds, and its replay 9.8. Requests drag too. At full speed, Juno's Polka took 5.3 and 5.1
seconds, so it matters only on a slow or busy device. This Chromium had no GPU, so a real phone's
figures may differ.
