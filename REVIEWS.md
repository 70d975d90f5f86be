# Reviews
Each review describes the commit that it names. Two of their bugs are still open: the first review's bug 3, which is among README.md's timings, and the second review's bug 3.

## 2027-01-07, at 979ad63
Three bugs, none of them in highlights. No schedule broke a rule for the rows that were read.

### What was tried
- 120,000 random museums through the built tool, with up to 20 objects and 9 cases, highlights, limits, closed days, displays and loans. None crashed. A separate day-by-day checker found no fault in the budgets, places, limits, cover, peaks or exit codes of 30,000 of them. In 15,000, each highlight had the same rows as when nothing else suited any case.
- By hand: highlights beside loans, limits, short budgets and displays on file, both ends of the calendar, and the largest numbers.
- Files with byte-order marks, CR line ends, other encodings, odd numbers and dates, repeated rows and columns, stray quotes, a cut-off end, or links.
- About 50 large plans, of up to 500 objects and 40 cases.

### Bugs
The first two use these files, a displays.csv with only its header, and `--from 2027-01-04 --to 2027-01-31`:

    object,budget,span_years        case,lux,hours,suits
    A,12000,1                       Hall,50,8,A
    B,12000,1

**1. A stray quote in a short row hides the complete row after it.** In this loans.csv, B's row leaves off its empty last cell:

    object,borrower,first_day,last_day,lux,hours,notes,contact
    B,Oslo,2027-06-01,2027-06-30,50,8,"Spring show
    A,Lyon,2027-06-01,2027-06-30,50,8,crate 24",Ann

- Right answer: exit code 2. NOTES.md says that no light on file goes uncounted (rule 6), and that stray quotes are refused where they would join rows. README.md only excused a hidden row that itself lacks cells or figures, and A's has them all.
- What it did: it planned A for 28 days and 11,200 lux-hours, with no warning and exit code 0. With the loan, A gets 23,200 of a budget of 12,000. If B's row ends in `,Bo`, the file is refused.

**2. A row that is joined to the header vanishes.** This happens if a file has only its header, with no line break after it, and a row is appended:

    printf object,borrower,first_day,last_day,lux,hours,notes > loans.csv
    echo A,Lyon,2027-06-01,2027-06-30,50,8,crate >> loans.csv

- Right answer: exit code 2, by rule 6. That's what a second row after it gives.
- What it did: the same as in bug 1, so A again gets 23,200 of 12,000 with exit code 0. It needs the header's last column to be one that is ignored.

**3. With `--step 1`, a long shortest display on some objects makes a plan take minutes.** In an empty folder, after sourcing test/large_museum.sh:

    write_museum 60000 ,,
    sed -i '2~3s/,,$/180,,/' objects.csv    # every third object has min_days 180
    lightplan . --from 2027-01-04 --to 2036-12-28 --step 1

- Right answer: well under a minute. It takes 23 s without the limits, and 20 s with them at `--step 7`. README.md gives up to 45 s for this size with long shortest displays, says only that short steps "take longer", and offers them to fill more days.
- What it did: it took 535 s, and printed nothing meanwhile. A mix of six kinds of limits, with highlights, took 330 s. Even 100 objects and 8 cases, with `min_days` 180 on half of them, took 36 s, or 53 s with highlights.

### For the owner to decide
These follow README.md and NOTES.md, but could hurt a user. The plans begin on 2027-01-04.
1. **A misspelling can lift a handling limit, with no warning.** A column headed `Max Days` or `rest-days` is ignored, so an object with a longest display of 14 days was shown for 84. So is one headed `highlights`. And if a display that ends the day before the plan names `Hal` for `Hall`, an object with `max_days` 28 stays in the Hall for 56 days on end. Should near misses be refused?
2. **A highlight can lose nearly all of its days by going in early** (question 1 in NOTES.md). A has `rest_days` 180, and B is on file in its case from 01-05 to 01-31. In a plan to 07-04, A gets one day, 01-04, and then rests. Without that day it could have had 154.
3. **A highlight that is short of light can go in and out every week.** A has a budget of 30,000 a year, and was shown from 2026-01-04 to 2026-06-01 at 25 lux for 8 hours. In a case of 50 lux, it and B swap every 7 days for 20 weeks. Only `min_days` prevents that.
4. **Nothing says why a highlight is out, if another object has its case.** One with `min_days` and `max_days` both 30 is never shown at `--step 7`, and the report says "0 gaps".
5. **A short loan costs a highlight whole steps.** At `--step 28`, a loan from 01-31 to 02-01 keeps it out for 56 days.
6. **A highlight can spend, in another case, the light that its own needs just after `--to`.** With its case on file for the whole plan, it used 28,000 of its 30,000 in the Alcove.
7. **A highlight that only `max_days` takes down may spend its break in another case** (question 2 in NOTES.md). With `max_days` 28 and no `rest_days`, it went from the Hall to the Alcove for a week and back, and was on show for all 84 days.
8. **Open-ended loans add up.** With a `last_day` of 9999-12-31 on 200 of 500 objects, a one-year plan took 145 s.
9. **Stray quotes still hide a row that lacks figures,** such as a loan whose dates and hours are `June,July` and `tbc`, which would otherwise stop the run. Refusing cells of several lines would end this and bug 1.

The missed changeover (question 3 in NOTES.md) is real: `museums.with_highlights(186027)` leaves one day empty that could be filled. It harms no object.

## 2027-01-07, second review, at cb16955
Three more bugs. The code hasn't changed since the review above, so its bugs are still open. Again, no schedule broke a budget or a limit for the rows that were read.

### What was tried
- 207,000 small random museums through the built tool, crowded with dark days, short steps, limits and short records. None crashed.
- In 62,000 of them, a separate checker judged what the first review didn't: the warnings (the worst span, and every loan named), the light listed under each span, running through closed steps, and the length of a turn. Only turns were ever wrong (bug 3).
- 4,000 plans copied into displays.csv and planned again. Each kept its exit code.
- About 40 large plans, with spans of 1 to 10,000 years, records from 1900, a plan of 50 years, long steps, short turns and up to 50,000 objects. The last took 12 s and 1.5 GB for one year and 20 cases.
- Folders with odd names, one inside another or behind a link, a pipe or a folder in place of a file, swapped files, and the report written over or onto an input file.

### Bugs
**1. With spans of 3 or 5 years, a plan that is short of light takes minutes, at the default options.** It needs no limits, highlights, displays or loans. In an empty folder, after sourcing test/large_museum.sh:

    write_museum 20000 ,,
    sed -i 's/,g[0-9],\([0-9]*\),10,/,all,\1,3,/' objects.csv    # one group, and spans of 3 years
    sed -i 's/,g.*/,all/' cases.csv                              # every case suits that group
    sed -i '2,$d' displays.csv loans.csv
    lightplan . --from 2027-01-04 --to 2036-12-28

- Right answer: 10 to 35 s, which README.md gives for just this: ten years, 500 objects and 40 cases, where "light is short and each case suits hundreds of objects". With budgets from 60,000 over 10 years, it does take 23 s.
- What it did: it took 318 s, and printed nothing meanwhile. With budgets from 30,000 over 5 years it took 224 s. With the displays and loans left in, those two took 698 s and 443 s. Even at `--step 91`, the first took 130 s.
- Museums of this size were slow in other ways too, though these were timed on a busy machine. With 10-year spans, one took 85 s with `max_days` 14, and 50 s with `--rotate 7`. With 100-year spans, budgets from 100,000 and five past displays each, one took 199 s.

**2. Stray quotes hide a complete row if a lone CR ends the line before it.** This needs a file with mixed line ends, so it will be rare. Unlike bug 1 above, both rows have all of their cells. With the first review's objects, cases and dates:

    printf '%s\n%s\r%s\n' object,borrower,first_day,last_day,lux,hours,notes \
      'B,Oslo,2027-06-01,2027-06-30,50,8,"Spring show' \
      'A,Lyon,2027-06-01,2027-06-30,50,8,crate 24"' > loans.csv

- Right answer: exit code 2, by rule 6 of NOTES.md. The file is refused with LF in place of the CR, and also without the quotes. README.md only warns of rows that lack cells or figures.
- What it did: it planned A for 11,200 lux-hours, with no warning and exit code 0. With the loan, A gets 23,200 of a budget of 12,000.

**3. An object stays for many turns if `--rotate` is shorter than its case's run of dark days.** This harms no budget, and wasn't seen in 34,000 museums with a `--rotate` of 7 or more. With no displays or loans, and `--from 2027-01-04 --to 2027-03-28 --step 1 --rotate 3`:

    object,budget,span_years        case,lux,hours,suits
    A,100000,1                      Hall,50,0 0 0 0 0 8 8,A;B
    B,100000,1                      Lobby,50,8,C
    C,100000,1

- Right answer: A and B change places in the Hall at least once a weekend. NOTES.md says that a turn is `--rotate` rounded up to whole steps. README.md lets an object stay longer only to keep a case filled or for its limits.
- What it did: A stayed for 21 days, from 01-10 to 01-30, which is three weekends' light. B was free all that time, with nearly all of its budget. Then B stayed for 21 days.

### For the owner to decide
These follow the documents, but could hurt a user.
1. **Some objects never get a turn, while others fade.** Take twelve objects that are alike, with 50,000 a year, and one case of 50 lux for 8 hours. In ten years the first row is shown eight times, for 291,200 lux-hours, and the last six rows never. A case that is never lit swaps its first two objects for ever, however many suit it. Should the one that has waited longest go first?
2. **An object can't be in two groups, and nothing says so.** One whose `group` is `textile; silk`, written as `suits` is, doesn't suit a case for `textile`. The case stayed empty, and its gap didn't mention that object. Should a semicolon in a group be refused?
3. **A display during the plan isn't compared with its case's light.** One booked in the 50-lux Hall for 84 days, with `5` typed for its lux, counts as 3,360 of a budget of 12,000. It would really get 33,600, and there's no warning.
4. **Two ways of writing numbers are read as something else.** `7.30` for seven and a half hours counts as 7.3, which is too little light. A budget of `50.000` counts as 50.
