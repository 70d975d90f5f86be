# Notes

## Open questions about the spec
- **Should an object leave its case on a dark day, to fill a lit case that has nothing else?** Today it needn't. A display may begin on, run through or end on its case's closed days, and the lit case's gap then says that the object is planned for the other. Moving it would fill more open days, with more handling.

## Rules that must always hold
1. The schedule never takes an object over its budget in any span, counting past displays, planned ones and loans. So it never spends light that is promised to a later loan.
2. No object is in two places on the same day.
3. An object is only planned for a case that it suits.
4. Every day of every case is accounted for exactly once, by one object or by a gap.
5. A case is empty on one of its open days only when none of the objects that suit it is available, and the schedule says why for each of them.
6. No light on file goes uncounted: a row that can't be understood stops the run, and so does a missing file.
7. No object is planned into a case only for days that are closed for that case. A day is closed for a case if the museum is closed, or if that case is dark on it but lit on other weekdays. The museum is closed on a day that is dark in every case, though some case is lit on other weekdays.
8. The light that a gap says an object needs is exactly what that case gives on the dates named beside it. Those are the days of the step that lie in the span on the next line.
9. The light listed for a display or a loan is exactly what it gives on the last dates named on its line. If only part of it lies in the span, those are in brackets, as `(counting … to …)`, and are all of its days in the span, lit or not.

## Other rules
- If the displays and loans on file already exceed a budget, the planner adds no light to such a span, plans everything else, and warns.
- Between them, an object's warnings show its worst span, and name every loan that adds light to a span that is over budget.
- A lack of light that lasts several steps shows the figures of the first. It is listed again where other loans become the ones to blame.
- A loan of unknown length or light isn't allowed. The user gives an estimate.
- A gap means that no suitable object fits beside the rest of this schedule, which needn't be the fullest one possible.
- A case with several mounts is listed once for each.
- A span is whole calendar years and may begin on any day. One that begins on February 29 runs through February 28 if its last year has no leap day. A budget may be used up exactly.
- Loans and displays after `--to` keep their light too.
- Warnings, exit code 1 and the PEAK column leave out spans that ended before `--from`, since nothing can be done about those.
- An object is only planned for a step if it's free, and has the light, for all of it.
- Steps run from `--from`, are the same for every case, and aren't cut where a loan begins or ends. One is shorter where `--to`, or either end of a display on file in a case, falls inside it. A regular step in which the museum is closed throughout joins the next one, unless a loan or a display ends in it.
- Where a step has only days that are closed for a case, a planned display beside it in that case runs through it, if its object is free. If there's one on each side, either may.
- Otherwise those days are empty, count as unfilled, and form one gap with any gap beside them. Each object's reason for the gap's next open step covers them, or else its reason for the step before. A gap whose days are all closed for its case says just that the museum is closed, if it is on all of them, or else that the case is dark.
- A turn is `--rotate` rounded up to whole steps.
- When cases compete for an object, earlier rows of cases.csv choose first, unless another choice fills more cases.
- An object may go straight from one case, or from a loan, into another case. There's no required rest.
- Names of objects, groups, cases and columns match regardless of capitals and surrounding spaces. A name in `suits` that is both an object and a group is refused.
- Rows that put an object in two places on a day are refused, and so are two displays in one case during the plan. A display during the plan can't name an unknown case, but one outside it can.
- A cell may have several lines. But ditto marks (a `"` alone in a cell) and other stray quotes are refused where CSV would join their rows into one, even in the header or a column that is ignored. So is a real note that looks the same: it has two or more bare numbers or dates between its commas, and lies on two or more lines that each have a row's worth of commas. Semicolons in place of its commas make it acceptable.
- In the report, each line break (LF, CR or CRLF) in a title or a name prints as one space, and any other control character as U+FFFD.
- A file in the folder that is a link to somewhere outside it is refused.
- A display on file is kept even if its object doesn't suit the case.
- Budgets and hours have at most two decimal places, `lux` is at most 1,000,000,000 and a span at most 10,000 years, so that light is added up exactly.
