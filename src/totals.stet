// Counts the lines of a run, and each check's verdicts.
import ./verdict { Verdict }

pub data LineLength { line_number: Int, length: Int }

// How many of the converted records got each verdict from one check.
pub data Tally { failed: Int = 0, passed: Int = 0, skipped: Int = 0 }

pub data Totals {
  converted: Int = 0,
  suspect: Int = 0,  // the converted records that have a finding
  malformed: Int = 0,
  first: LineLength? = none,         // the first converted record
  first_unlike: LineLength? = none,  // the first converted record whose length isn't that one's
  tallies: List<Tally> = [],         // one for each check
}

pub fn Totals.lines(self) -> Int { @converted + @malformed }

pub fn Totals.is_clean(self) -> Bool { @suspect == 0 and @malformed == 0 and @first_unlike is none }

pub fn Totals.add_malformed(edit self) { @malformed += 1 }

pub fn Totals.add_record(edit self, length: Int, is_suspect: Bool) {
  @converted += 1
  if is_suspect { @suspect += 1 }

  this = LineLength { line_number: @lines(), length }
  if @first is some(first) {
    if length != first.length and @first_unlike is none { @first_unlike = this }
  } else {
    @first = this
  }
}

pub spec fn counts(verdict: Verdict, before: Tally, after: Tally) -> Bool {
  after.failed == before.failed + (if verdict is :failed(_) { 1 } else { 0 })
    and after.passed == before.passed + (if verdict is :passed { 1 } else { 0 })
    and after.skipped == before.skipped + (if verdict is :skipped { 1 } else { 0 })
}

pub fn Totals.add_verdicts(edit self, verdicts: [Verdict]) {
  proved require verdicts.size == @tallies.size
  claim self == Totals { ..old self, tallies: @tallies } and @tallies.size == verdicts.size
  claim every at, verdict in verdicts { counts(verdict, (old @tallies)[at], @tallies[at]) }

  for at, verdict in verdicts {
    edit tally = @tallies[at]
    match verdict {
      :skipped => tally.skipped += 1
      :passed => tally.passed += 1
      :failed(_) => tally.failed += 1
    }
  }
}
