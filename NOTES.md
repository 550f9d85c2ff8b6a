# Notes

## Open questions
- What should happen to a session whose dates depend on something that's left out, such as an hourly
  rule? For now the whole session is left out, with a warning, since a wrong date seems worse than a
  missing one.
- Does a session belong to a period if it only overlaps it? For now it belongs to the day on which it
  starts, so that two periods side by side never list it twice.
- What if one occurrence is both excluded and moved? For now it's excluded, with a warning.

## Rules that must always hold
1. A moved session appears exactly once, at its new time.
2. An excluded session never appears.
3. Every other occurrence appears once, on the day that its rule gives and at the same local time,
   even across a daylight saving change.
4. Names and other text come through intact, wherever a line was folded.
5. Exporting a timetable and importing it again gives the same schedule.
6. Nothing that's left out goes without a warning, and damaged input never replaces a good file.
