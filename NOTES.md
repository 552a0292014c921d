# Notes

## Open questions about the spec
None.

## Rules that must always hold
1. New shingles go on only above a finished section, or at the roof's edge.
2. Rot is never shingled over, and is never mended before its lumber has come.
3. Every unit of rain reaches a gutter or leaks inside.
4. Rain gets in only where I've left the roof open, with no tarp on it.
5. The weather is drawn from the odds that I'm shown, and never reacts to my choices.
6. In whatever order I work, each started house pays me exactly once, for its own shingles, less its
   own lumber and ruined ceilings. The week's pay is the sum of those bills.
7. A move that's refused costs me nothing.
8. What the screen tells me is true, and it never gives away hidden rot or the rain that's to come.
9. Whenever I'm choosing the day's last hour of work, I can see how many sections are open and the
   chance of rain tonight.
10. Any quote that I'm shown can be taken, at just that price, and the lumber comes at just that
    hour.
11. I never pay for lumber that comes with fewer than two working hours left in the week.
12. Rain treats a roof that I've left exactly as if the crew were waiting there.
13. Where I drive never changes the weather or any house's rot.
14. A house that's marked too late can't be finished this week, whatever I do. The board's hours and
    its mark go only by rot in sight, so they never give away hidden rot.
15. Reading the board costs me nothing, and the mark never stops a drive or a move.
16. A mend never takes off a tarp unless the screen has told me that it would.
17. If a section is open on another house at 5pm, I'm warned then, with the true count and tonight's
    chance.

## Other rules
- The week is seven days of twelve hours, from 7am. Each night is one turn, in which nobody works,
  and a wet night brings three hours' rain.
- In each hour the work is done first, and then the rain falls.
- The forecast shows 13 turns, and is never revised. Each turn's rain is drawn by itself.
- There are five houses, and the week opens at the cottage. The fifth is Gil's hay barn, with eight
  sections that all drain straight down, and a bonus of $300.
- While a job is under way, d opens the job board, and d or Esc closes it. A number closes it too,
  even if that drive is refused. No work is done behind it.
- The board shows the forecast, where the crew is and what a drive would cost now. Each house has its
  bonus, its shingled and open sections, and its pay so far or that it's settled. If unmended rot
  there has lumber ordered, it says that some is here, or else when the first comes.
- Each unsettled house on the board has its hours of work: one for each strip and shingling still to
  do, and one for each mend of rot in sight, whether or not its lumber is ordered. The board says
  that hidden rot is left out.
- An unsettled house is marked too late when those hours, plus the drive, are more than the working
  hours left. The drive counts as none if the crew is there or driving is free, and otherwise as one,
  even at an hour when it would be refused. From 2pm on Sunday, when the yard has closed, it's also
  marked if it has rot in sight with no lumber ordered. That adds nothing to its hours, and lumber
  that's on its way never counts toward the mark.
- A drive takes one working hour, whose rain falls. It's refused to a settled house, to the crew's
  own, at night and at 6pm on Sunday, and the first of those reasons that applies is given.
- From the week's start, and from each bill, until the next turn is taken, a drive takes no time and
  is allowed at any hour. An order or a refused key isn't a turn.
- A house is started, and begins its count of rain, with the first hour or night that the crew spends
  there. A drive's hour starts no house.
- An order covers only the crew's house, goes on that bill, and comes wherever the crew is.
- A job pays $200 for each shingled section, and the house's bonus if all of them are. Finishing the
  week early earns no more.
- A finished house is settled at once. The crew then goes to the lowest-numbered house that's started
  and unsettled, or else the lowest that's unstarted.
- The week ends once all five are settled, or with a job that's finished in Sunday's last hour if no
  started house is unsettled. Otherwise Sunday night passes, and each started, unsettled house is
  settled as it stands. Those bills show in order of number, and the header's "Earned" takes in each
  as it's shown. The books list all five, and an unstarted one pays nothing.
- A job can lose money: lumber and ruined ceilings are charged in full, even past its pay.
- A sagging section has a 70% chance of rot, and any other 15%.
- Lumber is sold only for rot in sight, so there's no stock of spare boards.
- An order costs $60, plus $20 a section. It comes in four hours, or by the next morning if that's
  sooner. The clock alone closes the yard, whether or not a section could be finished.
- Old shingles, tarps and new shingles all shed every drop. Tarps cost only their hour, and mending
  or shingling a section takes the tarp off that section alone.
- The section's panel says that mending takes the tarp off whenever the section that's up is under a
  tarp and its lumber is here, even at night. It says so of no other section.
- A leak goes into the room under the section's column. Ceilings don't dry.
- The section's panel warns when this turn's rain would ruin the ceiling with that section open,
  counting every leak into the room. Where other leaks add to it, it gives the room's total.
- After a turn in which rain leaked in elsewhere, a strip across the sky gives those units and how
  many ceilings fell there. "Elsewhere" is every house but the one on the screen, so after a drive
  it includes the house that I left, and each of Sunday night's bills has its own count.
- The warning of the night stays on a job's screen, and on the board, for all of its 6pm turn, along
  with any answer to an order or a refused key. It counts the open sections of all unsettled houses,
  and says how many of those are elsewhere, if any.
- At 5pm there's a warning just when a section is open on an unsettled house other than the crew's.
  It stays up as the one at 6pm does, and counts only those sections. Neither shows on a bill, and
  after a free drive both count from the house that the crew is now at.
- At night, a job's screen always has the hint to press w.
- A house's story shows until it's started, whenever the report, the warning, the hint and any
  answer leave two of the three lines below the picture.
- Lumber is quoted, with its price and its hour, whenever an order would be accepted. At 6pm that's
  along with the warning, and at night with the hint to press w. The answer to a refused key covers
  the quote until the next arrow or move. At 3pm it reads "by night (7pm)".
- The section that comes up is the lowest that can be shingled, or else mended, or else stripped.
  That goes for an arrival too. One that was just stripped or mended stays up. The player may pick
  any other, at no cost.
- In the picture, sound boards read "bare" when they're open, and "tarp" under a tarp. Rot has the
  same labels either way.
- While a job is under way, the line of keys shows the arrows too. To fit, it calls n "nail", o "buy"
  and d "go".
- For a week's pay of $1 to $2,999, the books end with the plasterer's thanks if a ceiling was ruined
  on any job, and otherwise with a line about a lean week. The other closing lines go by pay alone.
- Nothing is saved, so q asks first from the week's first turn until the books are on the screen,
  and gives the week's number to replay it by. n or Esc puts me back just where I was, and no other
  key works behind the question. Before the first turn and on the books, q quits at once.
- On a terminal that's too small, the game pauses until it's enlarged.
