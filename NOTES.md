# Notes

## Rules that must always hold
1. The schedule never takes an object over its budget in any span, counting past displays, planned ones and loans. So it never spends light that is promised to a later loan.
2. No object is in two places on the same day. This and rule 1 hold whatever its limits.
3. An object is only planned for a case that it suits.
4. Every day of every case is accounted for exactly once, by one object or by a gap.
5. A case is empty in one of its open steps only when no object that suits it could be added, within every rule, for that step or for any run of the gap's steps that includes it. The schedule gives a true reason for each of them.
6. Each row of a file is counted, or the run stops. So a missing file stops it, and so does a row that can't be understood, or that is joined to the header. A row is one line, and a line break (LF or CR) in any cell is bad input.
7. No object is planned into a case only for days that are closed for that case, as README.md defines them under "Closed days".
8. An amount of light in a gap or a warning is exactly what is given on the last dates named on its line. For the light that an object needs, those are the days of the step that lie in the span on the next line. For a display or a loan, they're all of its days in the span, lit or not.
9. Nothing that is planned breaks an object's limits, as README.md defines them under "Handling limits". They outrank `--rotate` and filling cases.
10. A highlight is only out of a step of its case if a display on file has the case, or if rule 1, 2, 7 or 9 keeps it out. It never leaves to give another object a turn, to fill another case or to close a gap, and its days in other cases never cost it one in its own.
11. Of objects that are otherwise equal, the one that has waited longest gets the next turn.

## Other rules
### Input
- Two headings that match are refused even if their columns are ignored, unless they're blank or have only spaces, hyphens and underscores. A heading is refused as a number or a date only if it's written as a cell's would be, as in `50`, `7.5` or `2027-06-01`, so `2026-27` and `1/6/2027` are accepted.
- Names of objects, groups and cases match regardless of capitals and surrounding spaces. A name in `suits` that is both an object and a group is refused. In `highlight`, it means the object.
- Rows that put an object in two places on a day are refused, and so are two displays in one case during the plan.
- A display on file is kept even if its object doesn't suit the case.
- A loan of unknown length or light isn't allowed. The user gives an estimate.
- A case with several mounts is listed once for each.
- Budgets and hours have at most two decimal places, `lux` is at most 1,000,000,000 and a span at most 10,000 years, so that light is added up exactly. A limit of 2^63 days or more is refused, as any number that large is.
- A file in the folder that is a link to somewhere outside it is refused.

### Planning
- A span is whole calendar years. One that begins on February 29 runs through February 28 if its last year has no leap day.
- A budget may be used up exactly, and loans and displays after `--to` keep their light too.
- Steps run from `--from`, are the same for every case, and aren't cut where a loan begins or ends. One is shorter where `--to`, or either end of a display on file in a case, falls inside it. A regular step in which the museum is closed throughout joins the next one, unless a loan or a display ends in it.
- A turn is `--rotate` rounded up to whole steps.
- When cases compete for an object, earlier rows of cases.csv choose first, unless another choice fills more cases.
- The longest wait also chooses which object closes a gap, or stands in for another, after any that the case has just before or after that step. Objects that have waited equally long go in the order of the case's `suits`, and a group's in the order of objects.csv.
- An object may go straight from one case, or from a loan, into another case, unless it has `rest_days`.
- The display before a gap only begins later if ending it sooner doesn't help, and if another object can have its first steps. A rare changeover is missed, since displays are run through leftover closed days last of all. If one then touches a short display before a gap, it might take that display's steps and reach the gap, but isn't tried. That gap stays, with true reasons.

### The report
- Neighboring steps with the same reason share a line. A lack of light shows the figures of the first of them, and is listed again where other loans become the ones to blame.
- If a step would break an object's rest on both sides, the reason is the rest on the earlier side.
- A control character in a title or a name prints as U+FFFD.
