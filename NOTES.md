# Notes

## Open questions
- **Is size one number?** The spec gives a rule one range for size, so it's one length in
  millimeters, measured as the carrier likes, such as the longest side. There are no separate
  ranges for length, width and height.
- **Which "sets of zones"?** A rule has two: where the parcel comes from, and where it goes.
- **Is every overlap a contradiction?** A narrow rule above a wider one is how a first-match table
  says "except". That's called an exception here, and isn't counted as a problem.

## Rules that must always hold
1. The first rule that matches a parcel decides its outcome.
2. Every sample parcel shows the problem that it's printed for, when I run it through the table.
3. A range ends exactly where I wrote it, to the gram, millimeter and cent. Nothing is rounded.
4. If I delete a rule that's called removable, no parcel's outcome changes.
5. If I make a merge that's called safe, no parcel's outcome changes.
6. I can follow all of a report's advice, or any part of it, and still no outcome changes.
7. No contradiction, dead rule or gap goes unreported.
