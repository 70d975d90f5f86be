# Notes

## Open questions about the spec
- **What if the displays and loans on file already exceed a budget?** No schedule can undo that. The planner adds no light to such a span, plans everything else, and warns. It doesn't refuse to run.
- **Is a loan of unknown length or light allowed?** No. The user gives an estimate, since a guess by the program would be a limit that they didn't supply.
- **Must the schedule be the fullest one possible?** The spec leaves the method open, so it needn't be. A gap means that no suitable object fits beside the rest of this schedule.
- **Does a case hold several objects?** It holds one. A case with several mounts is listed once for each.

## Rules that must always hold
1. The schedule never takes an object over its budget in any span, counting past displays, planned ones and loans. So it never spends light that is promised to a later loan.
2. No object is in two places on the same day.
3. An object is only planned for a case that it suits.
4. Every day of every case is accounted for exactly once, by one object or by a gap.
5. A case is empty only when none of the objects that suit it is available, and the schedule says why for each of them.
6. No light on file goes uncounted: a row that can't be understood stops the run, and so does a missing file.

## Other rules
