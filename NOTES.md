# Notes

## Open questions about the spec
None.

## Rules that must always hold
1. The schedule never takes an object over its budget in any span, counting past displays, planned ones and loans. So it never spends light that is promised to a later loan.
2. No object is in two places on the same day. This and rule 1 hold whatever its limits.
3. An object is only planned for a case that it suits.
4. Every day of every case is accounted for exactly once, by one object or by a gap.
5. A case is empty in one of its open steps only when no object that suits it could be added, within every rule, for that step or for any run of the gap's steps that includes it. The schedule gives a true reason for each of them.
6. Each row of a file is counted, or the run stops. So a row that can't be understood stops it, and so does a missing file. A row is one line: a cell or a heading that holds a line break (LF or CR) is bad input, even in a column that is ignored. So is a heading that is just a number or a date.
7. No object is planned into a case only for days that are closed for that case. A day is closed for a case if the museum is closed, or if that case is dark on it but lit on other weekdays. The museum is closed on a day that is dark in every case, though some case is lit on other weekdays.
8. The light that a gap says an object needs is exactly what that case gives on the dates named beside it. Those are the days of the step that lie in the span on the next line.
9. The light listed for a display or a loan is exactly what it gives on the last dates named on its line. If only part of it lies in the span, those are in brackets, as `(counting … to …)`, and are all of its days in the span, lit or not.
10. Nothing that is planned breaks an object's limits, which outrank `--rotate` and filling cases. A display here is an unbroken run of days of one object in one case: planned or on file, open or closed, inside the plan or not.
    - A wholly planned display lasts at least `min_days`, even at the end of the plan.
    - A display with any planned day lasts at most `max_days`.
    - Where a display begins or ends with a planned day, at least `rest_days` lie between that day and the object's nearest display or loan on that side, wherever that is, lit or not.
11. A highlight never leaves its case just to give another object a turn, or to fill another case. It's only out of a step there if a display on file has the case, or if rule 1, 2, 7 or 10 keeps it out. Its days in other cases never cost it one in its own.
12. A museum without highlights is planned just as if there were no such column.
13. Of objects that are otherwise equal, the one that has waited longest gets the next turn. It waits from the last day of its latest display or loan before that step, planned or on file, anywhere, lit or not. One that has had none goes before all.

## Other rules
- If the displays and loans on file already exceed a budget, the planner adds no light to such a span, plans everything else, and warns.
- Between them, an object's warnings show its worst span, and name every loan that adds light to a span that is over budget.
- A lack of light that lasts several steps shows the figures of the first. It is listed again where other loans become the ones to blame.
- A loan of unknown length or light isn't allowed. The user gives an estimate.
- A gap means that no suitable object fits beside the rest of this schedule, which needn't be the fullest one possible.
- A case with several mounts is listed once for each.
- A span is whole calendar years and may begin on any day. One that begins on February 29 runs through February 28 if its last year has no leap day. A budget may be used up exactly.
- Loans and displays after `--to` keep their light too.
- Warnings, exit code 1 and the PEAK column leave out spans that ended before `--from`, since nothing can be done about those.
- An object is only planned for a step if it's free, and has the light, for all of it.
- Steps run from `--from`, are the same for every case, and aren't cut where a loan begins or ends. One is shorter where `--to`, or either end of a display on file in a case, falls inside it. A regular step in which the museum is closed throughout joins the next one, unless a loan or a display ends in it.
- Where a step has only days that are closed for a case, a planned display beside it in that case runs through it, if its object is free and its limits allow. If there's one on each side, either may.
- Otherwise those days are empty, count as unfilled, and form one gap with any gap beside them. Each object's reason for the gap's next open step covers them, or else its reason for the step before. A gap whose days are all closed for its case says just that the museum is closed, if it is on all of them, or else that the case is dark.
- An object needn't leave its case on a dark day to fill another case.
- Where an object could last long enough to fill some of a gap if it began earlier, the planned display before the gap ends sooner to let it. Failing that, that display begins later, if another object can have its first steps and it can then reach the gap.
- A rare changeover is missed. Displays are run through leftover closed days last of all. If one then touches a short display before a gap, it might take that display's steps and reach the gap, but isn't tried. That gap stays, with true reasons.
- A highlight's days in its own case are never cut short or put off, even to close a gap in that case.
- A limit is only given as a reason if the object is free, and has the light, for that step. It's the first that adding the step alone would break: rest on the earlier side, rest on the later side, the longest display, the shortest. Neighboring steps with the same words share a line.
- The shortest display lacks light if some run of the gap's steps that includes this one would break only the budget. Otherwise it lacks room.
- A turn is `--rotate` rounded up to whole steps.
- The longest wait also chooses which object closes a gap, or stands in for another, after any that the case has just before or after that step. Objects that have waited equally long go in the order of the case's `suits`, and a group's in the order of objects.csv.
- When cases compete for an object, earlier rows of cases.csv choose first, unless another choice fills more cases.
- An object may go straight from one case, or from a loan, into another case, unless it has `rest_days`.
- Two headings that match are refused, even if their columns are ignored, unless they're blank or have only spaces, hyphens and underscores.
- Names of objects, groups and cases match regardless of capitals and surrounding spaces. A name in `suits` that is both an object and a group is refused. In `highlight`, it means the object.
- Rows that put an object in two places on a day are refused, and so are two displays in one case during the plan. A display during the plan can't name an unknown case, but one outside it can.
- A heading counts as a number or a date if it's written as a cell's would be, as in `50`, `7.5` or `2027-06-01`, or is seven weekday hours. So `2026-27` and `1/6/2027` are accepted.
- In the report, a control character in a title or a name prints as U+FFFD.
- A file in the folder that is a link to somewhere outside it is refused.
- A display on file is kept even if its object doesn't suit the case. A display or a loan on file that breaks a limit is kept too, with no warning.
- A limit of 2^63 days or more is refused, as any number that large is.
- Budgets and hours have at most two decimal places, `lux` is at most 1,000,000,000 and a span at most 10,000 years, so that light is added up exactly.
