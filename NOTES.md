# Notes

## Open questions about the spec
- **Who picks the hour's section?** The spec says that each hour "brings up a roof section", but
  stripping ahead needs a choice. So the game brings one up, and the player may move to any other
  at no cost.
- **Can lumber be bought before rot is seen?** No: it's cut to fit. With a stock of spare boards,
  nobody would need to strip ahead.
- **Can a job lose money?** Yes. Ruined ceilings are charged in full, even past the job's pay.

## Rules that must always hold
1. New shingles go on only above a finished section, or at the roof's edge.
2. Rot is never shingled over, and is never mended before its lumber has come.
3. Every unit of rain reaches a gutter or leaks inside.
4. Rain gets in only where I've left the roof open, with no tarp on it.
5. The weather is drawn from the odds that I'm shown, and never reacts to my choices.
6. Each job pays me once, for what I shingled, less my lumber and the ceilings that I ruined.
7. A move that's refused costs me nothing.
