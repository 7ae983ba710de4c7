// Looks for equipment that the failing stores share, and that no passing store has.
import ./stores { Store, Trait }

// One piece of equipment, or two that have each passed but never in the same store.
pub type Suspect = List<Trait>

// Each of these stores has every one of the suspects, so any of them could be to blame.
pub data Cause { suspects: List<Suspect>, stores: List<Store> }

pub data Diagnosis { causes: List<Cause>, unexplained: List<Store> }

pub fn has_suspect(store: Store, suspect: [Trait]) -> Bool {
  claim result == every item in suspect { store.equipment.has(item) }

  suspect.all(item => store.equipment.has(item))
}

// Whether each piece of the store's equipment has passed, and so has each pair of them.
pub spec fn is_cleared(store: Store, passed: [Store]) -> Bool {
  every first in store.equipment {
    every second in store.equipment {
      any other in passed { other.equipment.has(first) and other.equipment.has(second) }
    }
  }
}

// Takes the suspect that explains the most failures, and then does the same for those left.
pub fn diagnose(failed: [Store], passed: [Store]) -> Diagnosis {
  // No failure is ignored.
  claim every store in failed {
    result.unexplained.has(store) or any cause in result.causes {
      every suspect in cause.suspects { has_suspect(store, suspect) }
    }
  }

  // Nothing is blamed while nothing has failed, nor anything that has passed somewhere.
  claim if failed.is_empty() { result.causes.is_empty() and result.unexplained.is_empty() }
  claim every cause in result.causes {
    every suspect in cause.suspects {
      every store in passed { not has_suspect(store, suspect) }
    }
  }

  // Each cause names something that a failed store has, so it can't hold back every store.
  claim every cause in result.causes {
    not cause.suspects.is_empty()
      and every suspect in cause.suspects { 1 <= suspect.size <= 2 }
      and any store in failed {
        every suspect in cause.suspects { has_suspect(store, suspect) }
      }
  }

  // Either of these would otherwise halt a rollout for no reason.
  claim result.causes.size + result.unexplained.size <= failed.size
  claim every store in result.unexplained { failed.has(store) and is_cleared(store, passed) }

  candidates = candidates_in(failed, passed).filter(suspect => not has_passed(suspect, passed))
  var causes = List<Cause>(), left = copy failed
  while likeliest(candidates, left) is some(best) {
    sharing = left.filter(store => has_suspect(store, best))
    suspects = candidates.filter(suspect => {
      suspect.size == best.size and sharing.all(store => has_suspect(store, suspect))
    })

    // Any of the stores that share `best` has all of its cause's suspects.
    prove failed.has(sharing[0]) and every suspect in suspects { has_suspect(sharing[0], suspect) }

    left = left.filter(store => not has_suspect(store, best))
    causes.push(Cause { suspects, stores: sharing })
  }

  Diagnosis { causes, unexplained: left }
}

fn has_passed(suspect: [Trait], passed: [Store]) -> Bool {
  passed.any(store => has_suspect(store, suspect))
}

spec fn could_explain(candidates: [Suspect], store: Store, passed: [Store]) -> Bool {
  any suspect in candidates {
    has_suspect(store, suspect) and not has_passed(suspect, passed)
  }
}

fn candidates_in(failed: [Store], passed: [Store]) -> List<Suspect> {
  claim every suspect in result { 1 <= suspect.size <= 2 }
  claim every store in failed {
    is_cleared(store, passed) or could_explain(result, store, passed)
  }

  var candidates = Set<Suspect>()
  for at, store in failed {
    invariant every done in failed[..at] {
      is_cleared(done, passed) or any suspect in candidates {
        has_suspect(done, suspect) and not has_passed(suspect, passed)
      }
    }

    candidates.extend(candidates_of(store, passed))
  }

  candidates.keys()
}

// The store's equipment, and each pair of it whose halves have both passed.
fn candidates_of(store: Store, passed: [Store]) -> List<Suspect> {
  claim every suspect in result { 1 <= suspect.size <= 2 }
  claim is_cleared(store, passed) or could_explain(result, store, passed)

  singles: List<Suspect> = store.equipment.map(item => [item])
  cleared = store.equipment.filter(item => has_passed([item], passed)).sorted()
  candidates = singles + pairs_of(cleared)
  prove every item in store.equipment { candidates.has([item]) }
  prove if not could_explain(candidates, store, passed) { is_cleared(store, passed) } by {
    prove every item in store.equipment { has_passed([item], passed) }
    prove every item in store.equipment { cleared.has(item) }
    prove every first in store.equipment {
      every second in store.equipment {
        first == second or candidates.has([first, second]) or candidates.has([second, first])
      }
    }
  }

  candidates
}

fn pairs_of(items: [Trait]) -> List<Suspect> {
  claim every pair in result { pair.size == 2 }
  claim every i in 0..items.size {
    every j in i + 1..items.size { result.has([items[i], items[j]]) }
  }

  var pairs = List<Suspect>()
  for at, first in items { pairs.append(items[at + 1..].map(second => [first, second])) }

  pairs
}

// On a tie, one piece of equipment is likelier than a pair.
fn likeliest(candidates: [Suspect], failed: [Store]) -> Suspect? {
  claim if result is some(best) {
    candidates.has(best) and any store in failed { has_suspect(store, best) }
  } else {
    every suspect in candidates {
      every store in failed { not has_suspect(store, suspect) }
    }
  }

  candidates
    .filter(suspect => failed.any(store => has_suspect(store, suspect)))
    .min_by(suspect => (-failed.count(store => has_suspect(store, suspect)), suspect.size))
}

// Such as "till=T1 or scale=S2", or "scale=S2 with till=T1".
pub fn Cause.description(self) -> Text {
  @suspects.map(suspect => suspect.join(" with ")).join(" or ")
}
