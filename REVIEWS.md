# Reviews

Nothing below is still open. Bugs 1 to 3 are fixed, questions 2, 3 and 8 became rules in README.md,
and the owner left the rest as they are.

## 2027-01-09, at 4ab4c10

I played the built site in Chromium, with real timers, and by mouse, touch and keys.

- **The spec's rules.** I handed in 356 answers to 72 patterns, six from each lesson, with "Start
  over" between them. They were right, swapped, one gap off or random. The marks, the headline and
  the loops always agreed with a separate model, and mirroring never gave the same as turning.
- **Doing things twice, and coming back.** I tried double presses, keys while the page asks, two
  tabs, reloads, the Back button, odd links, damaged saves and blocked storage.
- **The rest.** I tried the fade after starting over and with reduced motion, thirteen practice
  rounds in a row, the saved picture, the copied link, and screens from 320 to 1280 pixels wide.

I found two bugs. Neither loses a choice or a finished kolam. Each case starts with nothing saved.

### Bugs

**1. A kolam that was started over is lost when another tab is only reloaded.**

- Input: in tab B, choose a gap at `/?lesson=7&pattern=42`. In tab A, open `/?lesson=1&pattern=1`,
  press "Practice", and hand in a wrong kolam. Press "Start over" and "Sweep it away". Reload B, and
  press nothing there. Reload A.
- Right answer: A says "Practice, from lesson 1" and "5 of 5 gaps left", with the same half, as it
  does if B isn't reloaded. The ticket and README.md say that a reload gives the same pattern.
  README.md's one exception is "once another is played", and nothing was played.
- What it did: A says "Lesson 7 of 12" and "13 of 14 gaps left". The practice kolam can't be got
  back, since the page never showed its link, and a pattern that's been tried isn't dealt again.
  Opening the link of any kolam in progress does the same as reloading B.

**2. A kolam that's on its tile still earns a flower, if it was opened before it got there.**

- Input: open `/?lesson=2&pattern=1` in tab A, and `/?lesson=2&pattern=11`, which is the same kolam,
  in tab B. In B, fill it in rightly, press "Look again", and hand it in. A now shows the answer on
  lesson 2's tile. Fill A in rightly, and hand it in.
- Right answer: no flower, and Half turn's row is "helped, helped", as it is if A is opened after
  B's hand-in. README.md says "A kolam that's already on its tile earns no flower."
- What it did: A says "Right first time, with no second look. That earns a flower." The tile gets
  the flower, and the row is "helped, right".
- One tab is enough: open the first link and then the second, finish that, and press Back. Nor does
  it need a link, since two tabs at `/` open the same pattern. Get it wrong and mend it in one, and
  the other still earns a flower.

### For the owner to decide

I saw each of these. README.md allows them, or doesn't say.

1. **Should "Start over" be able to earn a flower?** The ticket says "just as if it had been newly
   dealt", but it earns none, even after one stray press. A right answer is then "helped".
2. **Should a kolam that was started over stay saved while another is played?** It doesn't, even if
   no one plays in its own tab. That loses a dealt pattern as in bug 1. With a link, it forgets the
   second look: at `/?lesson=2&pattern=1`, choose a gap and start over, choose a gap of another
   kolam in a second tab, and reload the first. A right answer earns a flower, and is "right".
3. **Should a pattern that the record has as wrong earn a flower?** Hand in `/?lesson=2&pattern=1`
   mirrored, and press "The answer". Finish it in a second tab that already had it open. The page
   says "Right first time" above "Try another like it", while the row says "mixed up". It does the
   same in one tab, after starting over, playing another kolam and going back to the link. That a
   link starts afresh was settled before there was a record to say otherwise.
4. **Should a look in a second tab cost the flower?** Let the portion fade, and open `/` in a second
   tab, which shows it in full. The first tab still earns a flower, and the try is "right".
5. **Should sweeping in one tab unsave what another still shows?** Choose three gaps at
   `/?lesson=7&pattern=42`. A second tab at `/` opens the same kolam. There, press lesson 3's tile
   and "Sweep it away". The first tab still shows the three choices, but a reload loses them.
6. **Should the page say when it can't read a save?** With the doorstep's and the record's text cut
   short by hand, it shows both as empty, and says nothing. The old text is kept under another key.

## 2027-01-09, at ac00a49

A second look at the same code, in Chromium, at what the review above left out.

- **A long session.** I played 3,221 random steps in one tab, beside a separate model. The record,
  the flowers and practice's picks always agreed with it, over 538 tries and 368 picks, and the page
  never panicked.
- **Upgrading.** I built the first release and the last one without a record, played in each, and
  then loaded today's over their saves, with an old tab still open. The choices and the doorstep
  came through. Sixty links gave the same kolams in the first release as today.
- **Saving.** I tried full storage, quitting and killing the browser, Back and Forward after playing
  elsewhere, and two tabs whose versions of a kolam meet.
- **The rest.** I tried fast taps, held keys, keys with nothing in focus, a frozen tab and printing
  during a fade, phones on their sides, and a slow processor with a record of 5,000 tries.

I found one more bug. Each case starts with nothing saved.

### Bugs

**3. One tab's choices are lost if another tab passes through the same ones.**

- Input: open `/?lesson=11&pattern=5` in tabs A and B. In A, press "Cross the rest". In B, press
  "Cross the rest" and then "Undo". Reload A.
- Right answer: A's 42 choices are still saved, on the board or as "One in progress". README.md says
  "If two tabs go on from the same kolam, both versions are kept", and that a kolam is saved until
  it's finished or the learner agrees to sweep it away. Unlike in question 5, nothing was swept.
- What it did: A says "42 of 42 gaps left", and no tile says "One in progress". There was no
  question and no warning.
- It doesn't need Undo. At `/?lesson=7&pattern=42`, press the first gap once in A, for a cross, and
  twice in B, for a turn. After a reload A has B's turn, and its own version is gone. If B makes the
  same turn by a right-click, both versions are kept.

### For the owner to decide

I saw each of these. README.md allows them, or doesn't say.

7. **Should going back to one unfinished kolam cost the other?** Press "Cross the rest" at `/`. Open
   a friend's link, `/?lesson=7&pattern=42`, and choose a gap. Now `/` opens the friend's kolam, and
   lesson 1's tile says "One in progress". Pressing the tile asks to sweep the friend's away, and
   then it's gone. Both were saved, but the page has no way to set one aside for the other.
8. **Should "Draw the line" bring the board into view?** On a small phone on its side, 667 by 331,
   scroll just far enough to press it at `/?lesson=11&pattern=5`. The page says "Follow the line as
   it goes round the dots…", but the whole line is drawn above the screen's edge. At 640 by 400,
   as when a laptop is zoomed to 200%, only the bottom quarter of the board is in view.
9. **Should a finished kolam outlast a crash?** Finish one lesson, and hand in another rightly about
   ten seconds later. Kill the browser 15 seconds after that. The second kolam, its flower, its try
   and its choices are all gone, with no warning. Quitting in the usual way, even while the line
   draws, loses nothing. README.md says that a try "is saved at once", and doesn't list this limit.
