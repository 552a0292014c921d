# Notes

## Open questions about the spec
None.

## Rules that must always hold
1. New shingles go on only above a finished section, or at the roof's edge.
2. Rot is never shingled over, and is never mended before its lumber has come.
3. Every unit of rain reaches a gutter or leaks inside.
4. Rain gets in only where I've left the roof open, with no tarp on it.
5. The weather is drawn from the odds that I'm shown, and never reacts to my choices.
6. Each job pays me once, for what I shingled, less my lumber and the ceilings that I ruined. The
   week's pay is the sum of those bills.
7. A move that's refused costs me nothing.
8. What the screen tells me is true, and it never gives away hidden rot or the rain that's to come.
9. Whenever I'm choosing the day's last hour of work, I can see how many sections are open and the
   chance of rain tonight.
10. Any quote that I'm shown can be taken, at just that price, and the lumber comes at just that
    hour.
11. I never pay for lumber that comes with fewer than two working hours left in the week.

## Other rules
- The week is seven days of twelve hours, from 7am. Each night is one turn, in which nobody works,
  and a wet night brings three hours' rain.
- In each hour the work is done first, and then the rain falls.
- The forecast shows 13 turns, and is never revised. Each turn's rain is drawn by itself.
- The four jobs come in a fixed order, and none can be skipped. The next starts at once.
- A job pays $200 for each shingled section, and the house's bonus if all of them are. A job that's
  unfinished after Sunday night is settled as it stands. Finishing the week early earns no more.
- A job can lose money: lumber and ruined ceilings are charged in full, even past its pay.
- A sagging section has a 70% chance of rot, and any other 15%.
- Lumber is sold only for rot in sight, so there's no stock of spare boards.
- An order costs $60, plus $20 a section. It comes in four hours, or by the next morning if that's
  sooner. The clock alone closes the yard, whether or not a section could be finished.
- Old shingles, tarps and new shingles all shed every drop. Tarps cost only their hour, and mending
  or shingling a section takes the tarp off that section alone.
- A leak goes into the room under the section's column. Ceilings don't dry.
- The section's panel warns when this turn's rain would ruin the ceiling with that section open,
  counting every leak into the room. Where other leaks add to it, it gives the room's total.
- The warning of the night stays on a job's screen for all of its 6pm turn, along with any answer to
  an order or a refused key. It takes the place of a new house's story.
- Lumber is quoted, with its price and its hour, whenever an order would be accepted. At 6pm that's
  along with the warning, and at night with the hint to press w. The answer to a refused key covers
  the quote until the next arrow or move. At 3pm it reads "by night (7pm)".
- The section that comes up is the lowest that can be shingled, or else mended, or else stripped.
  One that was just stripped or mended stays up. The player may pick any other, at no cost.
- In the picture, sound boards read "bare" when they're open, and "tarp" under a tarp. Rot has the
  same labels either way.
- While a job is under way, the line of keys shows the arrows too.
- For a week's pay of $1 to $2,999, the books end with the plasterer's thanks if a ceiling was ruined
  on any job, and otherwise with a line about a lean week. The other closing lines go by pay alone.
- Nothing is saved, so quitting a week that's under way asks first. The question gives the week's
  number, so that an abandoned week can be replayed.
- On a terminal that's too small, the game pauses until it's enlarged.
