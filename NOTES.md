# Notes

## Open questions about the spec
None.

## Rules that must always hold
1. New shingles go on only above a finished section, or at the roof's edge.
2. Rot is never shingled over, and is never mended before its lumber has come.
3. Every unit of rain reaches a gutter or leaks inside, and it gets in only where I've left the roof
   open, with no tarp on it. Rain treats a roof that I've left exactly as if the crew were waiting
   there.
4. The weather is drawn from the odds that I'm shown, and never reacts to my choices. Where I drive
   never changes any house's rot either.
5. In whatever order I work, each started house pays me exactly once, for its own shingles, less its
   own lumber and ruined ceilings. The week's pay is the sum of those bills.
6. A move that's refused costs me nothing, and nor does reading the job board.
7. What the screen tells me is true, and it never gives away hidden rot or the rain that's to come.
   So the job board's hours and its mark go only by rot in sight.
8. Whenever I'm choosing the day's last hour of work, I can see how many sections are open and the
   chance of rain tonight. If a section is open on another house at 5pm, I'm warned then too, with
   the true count of those and tonight's chance.
9. Any quote that I'm shown can be taken, at just that price, and the lumber comes at just that hour.
10. I never pay for lumber that comes with fewer than two working hours left in the week.
11. A house that's marked too late can't be finished this week, whatever I do, but the mark never
    stops a drive or a move.
12. A mend never takes off a tarp unless the screen has told me that it would.

## Other rules
These are the ones that neither SPEC.md nor README.md gives.

### The week
- The fifth house is Gil's hay barn, with eight sections that all drain straight down, and a bonus
  of $300.
- The clock alone closes the yard, whether or not a section could be finished.
- The week ends before Sunday night once all five houses are settled, or with a job that's finished
  in Sunday's last hour if no other is under way.
- The header's "Earned" takes in each bill as it's shown.
- The books list all five houses. Their closing line changes at a week's pay of $1, $3,000, $4,500,
  $5,800 and $6,500. From $1 to $2,999, it's the plasterer's thanks if a ceiling was ruined on any
  job, and otherwise a line about a lean week.

### A job's screen
- The section that comes up, on an arrival too, is the lowest that can be shingled, or else mended,
  or else stripped. One that was just stripped or mended stays up.
- In the picture, sound boards read "bare" when they're open, and "tarp" under a tarp. Rot is
  labeled by its lumber, with or without a tarp.
- The section's panel warns when this turn's rain would ruin the ceiling with that section open,
  counting every leak into the room. Where other leaks add to it, it gives the room's total.
- The strip across the sky gives the units that leaked in elsewhere in the last turn, and how many
  ceilings fell there. "Elsewhere" is every house but the one on the screen, so after a drive it
  includes the house that I left, and each of Sunday night's bills has its own count.
- The warnings at 5pm and 6pm stay up for their whole turn, on the job board too, along with any
  answer to an order or a refused key. Neither shows on a bill. Both count from the house that the
  crew is now at, and the one at 6pm says how many of its sections are elsewhere, if any.
- At night there's always the hint to press w.
- A quote gives the lumber's price and its hour, and shows along with a warning or the night's hint.
  At 3pm it reads "by night (7pm)". The answer to a refused key covers it until the next arrow or
  move.
- A house's story shows until it's started, whenever the report, the warning, the hint and any
  answer leave two of the three lines below the picture.
- The line of keys shows the arrows too. To fit, it calls n "nail", o "buy" and d "go".

### The job board
- It opens only from a job's screen with no bill up, and no work is done behind it. A house's number
  closes it, even if that drive is refused.
- It shows the forecast and where the crew is, and says that its hours leave out hidden rot. Each
  house has its bonus, its shingled and open sections, and its pay so far or that it's settled. If
  unmended rot there has lumber ordered, it says that some is here, or else when the first comes.
- A refused drive is given the first reason that applies: the house is settled, the crew is already
  there, it's night, or it's 6pm on Sunday.

### The terminal
- At the question before quitting, n or Esc puts me back just where I was, and no other key works
  behind it.
- On a terminal that's too small, the game pauses until it's enlarged. On a large one, it takes the
  middle 80 columns and at most the top 28 rows.
- A week's number that isn't valid is explained on standard error, and the program exits with 2.
