# Reviews

## 2027-01-08, at 68fff71
**No bug was found.**

### What was tried
- 860 whole weeks on 215 week numbers, among them 0 and 4294967295, typed into the built program at
  80 by 24. The crews ran from tidy to random, with and without driving. A separate model, written
  for this review, agreed with about 169,000 job screens and 42,000 job boards, and with every bill
  and week's pay. It checked the clock, the forecast's chances, the water, the panel's warning, the
  warning at dusk, leaks elsewhere, orders, the hours of work and the mark.
- Each number was played four ways, and kept its rain and its rot. No marked house was finished.
- Keys behind the question before quitting, shrinking to 2 by 2 and back, pasted text, capitals,
  Ctrl and Alt keys, Ctrl-Z and `fg`, Ctrl-C, `p`, `r`, bad week numbers, and no terminal.

### For the owner to decide
Each of these follows README.md or NOTES.md, but could cost a player something. The keys start after
the rules are closed.

1. **A house that plainly can't be finished may have no mark.** Week 25: `s t s n s t`, and `w` 79
   times. At 2pm on Sunday the cottage has rot in sight with no lumber, and the yard has closed. The
   board gives "5 hours of work" with 5 left, and no mark. The ticket asks for hours alone, but the
   board says nothing of that rot, so a player could drive back for a bonus that's already lost.
2. **Hidden rot can make an unmarked house too late.** Week 25: `w` 82 times. The cottage needs 8
   hours with 8 left, and isn't marked. `s` finds rot, and then it is. This is the open question in
   NOTES.md.
3. **The yard sells more lumber than there's time to use.** Week 41: `s`, left, `s t`, and `w` 81
   times. At 1pm on Sunday the game offers lumber for both rotten sections, "$100, by 5pm". After
   `o w w w w m n` it's night, so only one could be used. There's no way to order for just one.
4. **Quitting doesn't always ask.** Ctrl-C drops a week at once, and so does `q` on Sunday night's
   bills (week 7: `w` 91 times, `q`). Neither shows the week's number, so a week that the game picked
   can't be replayed.

## 2027-01-08, a second review, at 516a88a
**No bug was found.** This one looked where the first didn't: at the picture, the arrows and the
terminal.

### What was tried
- 300 whole weeks typed into the built program, a third of them with `NO_COLOR`, and resized about
  3,700 times, from 80 by 24 to 200 by 60. One crew in four stripped all it could and left it open.
  A new model agreed with about 125,000 job screens and 1,400 bills on the picture's labels, tarps,
  drain arrows, water and ceilings. It also agreed on where each arrow key goes, which section comes
  up, "Earned" at each bill, the week's pay and its closing line. Nothing was cut off.
- The worst bill, with all five of the manse's ceilings down and 81 units leaking in one night.
- Terminals of 1000 by 500 and of no stated size, `TERM` unset, `dumb`, `vt100` and `linux`, and
  `LANG=C`. The question before quitting on a small terminal, and over the rules.
- SIGTERM, SIGHUP, SIGINT and SIGQUIT, each of which put the terminal back. Closing the terminal,
  redirecting just the input or just the output, and Ctrl-S, Ctrl-D and Ctrl-\\.
- Four idle minutes, at under 1% of a core, and 300 replays in one run, in about 3 MB throughout.

### For the owner to decide
Both follow NOTES.md, but can cost a player a ceiling. The first review's four points still stand.

1. **Mending takes the tarp off, and the player isn't told beforehand.** Week 25: `s o t`, and `w` 9
   times. At 6pm the section is under a tarp and labeled "mend", and the warning says "0 sections
   open". `m` leaves it open with no hour left to cover it, and after `w` the $400 parlor ceiling is
   down. Only NOTES.md gives this rule. README.md and the rules page don't.
2. **The warning of roofs open elsewhere comes too late to act on.** Week 16: `s d 2`, and `w` 9
   times. At 6pm it says "1 section open (1 elsewhere)", with a 75% chance of rain, and the board
   offers the drive. But `d 1` arrives at night, `t` is refused, and after `w` the parlor ceiling is
   down. To tarp it, the crew had to leave at 5pm, before any warning.

## What the owner decided
The ticket "Warn me while I can still save the ceiling" settled all six points above. Hidden rot
stays out of the board, an order still covers all the rot in sight, and Ctrl-C still quits at once.
The rest were changed, as README.md and NOTES.md now say.
