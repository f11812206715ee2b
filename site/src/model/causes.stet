// What a second can be put down to: one of the console's findings, or a mishap in a drill.
import ./findings { Finding }
import ./mishaps { MishapKind, effect }

pub type Cause = finding(Finding) | mishap(MishapKind)

pub fn all_causes() -> List<Cause> {
  claim every cause: Cause { result.count(listed => listed == cause) == 1 }

  Finding.all.map(finding => Cause.finding(finding))
    + MishapKind.all.map(kind => Cause.mishap(kind))
}

pub fn Cause.title(self) -> Str {
  match self {
    :finding(finding) => finding.title
    :mishap(kind) => kind.title
  }
}

pub fn Cause.explanation(self) -> Str {
  match self {
    :finding(finding) => finding.explanation()
    :mishap(kind) => effect(kind)
  }
}
