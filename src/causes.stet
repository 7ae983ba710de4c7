// Looks for equipment that the failing stores share, and that no passing store has.
import ./stores { Store, Trait }

// One piece of equipment, or two that have each passed but never in the same store.
pub type Suspect = List<Trait>

// Each of these stores has every one of the suspects, so any of them could be to blame.
pub data Cause { suspects: List<Suspect>, stores: List<Store> }

pub data Diagnosis { causes: List<Cause>, unexplained: List<Store> }

pub fn has_suspect(store: Store, suspect: [Trait]) -> Bool {
  claim result == every item in suspect { store.equipment.has(item) }

  suspect.all(item => store.equipment.has(item))
}

// Takes the suspect that explains the most failures, and then does the same for those left.
pub fn diagnose(failed: [Store], passed: [Store]) -> Diagnosis {
  // No failure is ignored.
  claim every store in failed {
    result.unexplained.has(store) or any cause in result.causes {
      every suspect in cause.suspects { has_suspect(store, suspect) }
    }
  }

  // Nothing is blamed while nothing has failed, nor anything that has passed somewhere.
  claim if failed.is_empty() { result.causes.is_empty() and result.unexplained.is_empty() }
  claim every cause in result.causes {
    every suspect in cause.suspects {
      every store in passed { not has_suspect(store, suspect) }
    }
  }

  candidates = candidates_in(failed, passed).filter(suspect => not has_passed(suspect, passed))
  var causes = List<Cause>(), left = copy failed
  while likeliest(candidates, left) is some(best) {
    sharing = left.filter(store => has_suspect(store, best))
    suspects = candidates.filter(suspect => {
      suspect.size == best.size and sharing.all(store => has_suspect(store, suspect))
    })

    left = left.filter(store => not has_suspect(store, best))
    causes.push(Cause { suspects, stores: sharing })
  }

  Diagnosis { causes, unexplained: left }
}

fn has_passed(suspect: [Trait], passed: [Store]) -> Bool {
  passed.any(store => has_suspect(store, suspect))
}

// Each failing store's equipment, and each pair of it whose halves have both passed.
fn candidates_in(failed: [Store], passed: [Store]) -> List<Suspect> {
  var candidates = Set<Suspect>()
  for store in failed {
    for item in store.equipment { candidates.add([item]) }

    cleared = store.equipment.filter(item => has_passed([item], passed)).sorted()
    for at, first in cleared {
      for second in cleared[at + 1..] { candidates.add([first, second]) }
    }
  }

  candidates.keys()
}

// On a tie, one piece of equipment is likelier than a pair.
fn likeliest(candidates: [Suspect], failed: [Store]) -> Suspect? {
  candidates
    .filter(suspect => failed.any(store => has_suspect(store, suspect)))
    .min_by(suspect => (-failed.count(store => has_suspect(store, suspect)), suspect.size))
}

// Such as "till=T1 or scale=S2", or "scale=S2 with till=T1".
pub fn Cause.description(self) -> Text {
  @suspects.map(suspect => suspect.join(" with ")).join(" or ")
}
