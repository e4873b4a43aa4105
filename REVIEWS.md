# Reviews

## 2027-01-06, at 37a1444: no bug found

### What I tried
- 4,000 generated runs against a model that I wrote from README.md, with overlapping fields, codes,
  all five tests, `when`, both encodings, byte-order marks and malformed lines. The CSV, the record
  and field of each finding, the checks' counts and the exit code agreed in all of them.
- About 30 odd tables, such as ones with short rows, open quotes, a column listed twice or 255
  decimals. CR before the line end, Ctrl-Z, UTF-16, and a mark that arrives a byte at a time.
- Pipes, a link, a full disk, closed streams, the program piped into itself, and its output added to
  its input. A file that's cut short during a run gives exit 2. One that's replaced or added to is
  converted as it was when the run began.
- 750,000 records with three checks take 6 s, or 27 s if every line has an accent. One line of
  325 MB takes 2 s.
- The built-in columns agree with my memory of the guide. I had no copy of it either.

### For the owner to decide
I saw each of these. They're documented or could be meant, but could hurt a user. The worst is first.
1. **A code in the type lets impossible ratings pass in silence.** Give item 43B the code `XX`. A
   record of type `XX` with 7 in all four ratings, or N in all four, fits no type of structure. It
   gets no finding, and the run exits with 0. NOTES.md has this as an open question.
2. **A second `--checks` replaces the first, with no warning.** Take the first line of
   examples/bridges.txt twice. `--checks examples/checks.csv` reports the duplicate. Add
   `--checks more.csv`, holding `year_built,required,`, and the run exits with 0. A second `--layout`
   also replaces the first. Should that be refused?
3. **A misspelled optional column is ignored, with no warning.** Under the heading `no value`, the
   code `99.99` empties nothing, and the run exits with 0. With `if` for `when`, a check applies to
   every record.
4. **A file with no line ends can lose records, and pass.** With a 12-column table, 36 records in a
   row give one row and exit 0. README.md names this.
5. **A line cut at the table's last column is a record to the checks.** With examples/layout.csv and
   `structure,unique,`, give the first example record cut to 263 columns, and then whole. The good
   line 2 is called a duplicate of the damaged line 1, which goes against rule 5 in NOTES.md. The
   report does warn of mixed lengths, and `--record-length 432` gives the right answer.
6. **A heading that's a number can't be a limit.** With the headings `48` and `49`, the check
   `48,at_most,49` compares with the number 49, so a span of 30.0 passes on a structure of 10.0.
7. **Three more that README.md names.** A route under a structure passes with four blank ratings,
   though SPEC.md has no such exception. `=1+1` goes into the CSV as it is, for a spreadsheet to run.
   A good Windows-1252 record with `JOSÉ’S` is called malformed, and gets no row.
