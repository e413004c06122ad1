// What the rules say of the table on the sheet, and of her repair. None of this is saved, and each
// is worked out only when something shows it.
import ./audit
import ./firmness
import ./range { Range }
import ./repair
import ./shape { Cell }
import ./trainee

live round = trainee.round
live dealt = @round.table
live is_repairing = @round.is_repairing()

// The verdicts are on the table as it was dealt, until she has a repair checked.
live judged = if @round.stage == :repair_checked { @round.published() } else { @dealt }
pub live findings = audit.audit(@judged)
pub live ranges: List<Range> = if @round.stage == :spot { [] } else { range.of_blanks(@judged) }
pub live narrow = @ranges.filter(range => range.is_narrow()).map(range => range.cell)

// The leaks among the original blanks, which leaves out any extra cells that she has hidden.
pub live open_leaks = @findings.filter(finding => finding.is_leak() and @dealt.hides(finding.cell))

pub live is_accepted = @round.is_accepted()

pub live grade = firmness.grade(@dealt, @round.extras)
pub live thin_blanks = firmness.thin_blanks(@dealt, @round.extras)
pub live beyond_help = firmness.beyond_help(@dealt)

pub live smallest_repair: List<Cell>? = if @is_repairing { repair.smallest(@dealt) } else { none }

pub live smallest_firm: List<Cell>? = if @is_repairing {
  firmness.smallest_firm(@dealt)
} else {
  none
}
