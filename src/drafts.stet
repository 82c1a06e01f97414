// The cases as the docket lists them, which orders may still change.
import ./cases { Case }
import ./deadlines { Deadline }
import ./names { NameKey }
import ./zones { Zone }

// A case before any filing. Its deadlines are still in the docket's order, which decides ties.
pub data Draft { zone_name: Text, zone: Frozen<Zone>, owed: List<Deadline> = [] }

pub spec fn Draft.has_no_filings(self) -> Bool {
  every deadline in @owed { deadline.filed_at is none }
}

pub spec fn have_their_own_keys(drafts: Map<Text, Draft>) -> Bool {
  every a, _ in drafts {
    every b, _ in drafts { a == b or names.key(a) != names.key(b) }
  }
}

// Returns the cases by the keys of their numbers, in the same order.
pub fn cases_of(drafts: Map<Text, Draft>) -> Map<NameKey, Case> {
  proved require every _, draft in drafts { draft.has_no_filings() }
  proved require have_their_own_keys(drafts)

  // Each draft becomes one case, with the same zone and deadlines, and there are no others.
  claim every number, _ in drafts {
    result.get(names.key(number)) is some(case) and case.number == number
  }

  claim every case_key, case in result {
    case_key == names.key(case.number)
      and drafts.get(case.number) is some(draft)
      and case.zone == draft.zone
      and case.has_no_filings()
      and case.is_up_to_date()
      and every owed: Deadline { case.deadlines.count_of(owed) == draft.owed.count_of(owed) }
  }

  Map.of_pairs(
    drafts.map((number, draft) => (names.key(number), Case(number, draft.zone, draft.owed)))
  )
}
