# Notes

## Open questions
- The spec names three types: steps, results and signals. So a run, and a child, is started by a
  step and ends with a result, just as a worker's job does. Should workflows have an input type of
  their own?
- The spec doesn't say who wins when something arrives exactly at a deadline. Here the arrival does.

## Rules that must always hold
1. A run that resumes from any stored history, even half of one write, keeps every decision that it
   made, including who won each race.
2. A step whose result is recorded is never issued again.
3. A crash loses no work: a step with no recorded result is issued again, under the same key, and no
   other step has that key.
4. Code that departs from the history is told of the first mismatch, and stores and issues nothing.
5. A run that passed a point before it had a version marker keeps the old path.
6. A race goes to whatever arrived first, and a timer never fires early.
7. A canceled run learns how the steps that it was waiting for really ended, so it can undo them.
