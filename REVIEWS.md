# Reviews

## 2027-01-08, at 68fff71
**No bug was found.**

### What was tried
- 860 whole weeks on 215 week numbers, among them 0 and 4294967295, typed into the built program at
  80 by 24. The crews ran from tidy to random, with and without driving. A separate model, written
  for this review, agreed with about 169,000 job screens and 42,000 job boards, and with every bill
  and week's pay. It checked the clock, the forecast's chances, the water, the panel's warning, the
  warning at dusk, leaks elsewhere, orders, the hours of work and the mark.
- Each number was played four ways, and kept its rain and its rot. No marked house was finished.
- Keys behind the question before quitting, shrinking to 2 by 2 and back, pasted text, capitals,
  Ctrl and Alt keys, Ctrl-Z and `fg`, Ctrl-C, `p`, `r`, bad week numbers, and no terminal.

### For the owner to decide
Each of these follows README.md or NOTES.md, but could cost a player something. The keys start after
the rules are closed.

1. **A house that plainly can't be finished may have no mark.** Week 25: `s t s n s t`, and `w` 79
   times. At 2pm on Sunday the cottage has rot in sight with no lumber, and the yard has closed. The
   board gives "5 hours of work" with 5 left, and no mark. The ticket asks for hours alone, but the
   board says nothing of that rot, so a player could drive back for a bonus that's already lost.
2. **Hidden rot can make an unmarked house too late.** Week 25: `w` 82 times. The cottage needs 8
   hours with 8 left, and isn't marked. `s` finds rot, and then it is. This is the open question in
   NOTES.md.
3. **The yard sells more lumber than there's time to use.** Week 41: `s`, left, `s t`, and `w` 81
   times. At 1pm on Sunday the game offers lumber for both rotten sections, "$100, by 5pm". After
   `o w w w w m n` it's night, so only one could be used. There's no way to order for just one.
4. **Quitting doesn't always ask.** Ctrl-C drops a week at once, and so does `q` on Sunday night's
   bills (week 7: `w` 91 times, `q`). Neither shows the week's number, so a week that the game picked
   can't be replayed.
