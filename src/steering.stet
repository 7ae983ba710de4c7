// Uses the results so far to decide which stores go next, which are held back, and when to halt.
import ./causes { Cause, Diagnosis, Suspect, has_suspect, is_cleared }
import ./planning { Pilots, SmallSize, has_only_passed_equipment, keeps_partners_apart }
import ./stores { Store, has_each_store_once }

// Where one release stands. A store that has been checked has the equipment that it had then.
pub data Progress { waiting: List<Store> = [], passed: List<Store> = [], failed: List<Store> = [] }

pub type Halt =
  | bad_release  // there are more separate causes than stores that have passed
  | unexplained  // a failure's equipment has all passed, so nothing says which stores are safe

// A probe is one store that has only some of a cause's suspects, so its result narrows them down.
pub table Purpose | remark: Str {
  regular         | ""
  pilots          | ", pilots"
  probe           | ", to narrow down a cause"
}

// There are no stores when none is left to try.
pub data Wave { stores: List<Store>, purpose: Purpose = :regular }

pub fn Wave.heading(self, number: Int) -> Text {
  "wave {number}{@purpose.remark}: {stores.names_of(@stores)}"
}

pub fn Progress.diagnosis(self) -> Diagnosis { causes.diagnose(@failed, @passed) }

spec fn has_halted(progress: Progress, diagnosis: Diagnosis) -> Bool {
  diagnosis.unexplained.size > 0 or diagnosis.causes.size > progress.passed.size
}

pub fn Progress.halt(self, diagnosis: Diagnosis) -> Halt? {
  claim (result is not none) == has_halted(self, diagnosis)

  if not diagnosis.unexplained.is_empty() {
    :unexplained
  } else if diagnosis.causes.size > @passed.size {
    :bad_release
  } else {
    none
  }
}

// A store is held back if it would fail whichever of the cause's suspects is to blame.
pub fn holds_back(cause: Cause, store: Store) -> Bool {
  cause.suspects.all(suspect => has_suspect(store, suspect))
}

pub spec fn differs_from_all(store: Store, failed: [Store]) -> Bool {
  every casualty in failed {
    any item in casualty.equipment { not store.equipment.has(item) }
  }
}

// Leaves out the stores that have all the equipment of one that failed.
pub fn Progress.not_ruled_out(self, stores: [Store]) -> List<Store> {
  claim every store: Store {
    result.has(store) == (stores.has(store) and differs_from_all(store, @failed))
  }

  claim result.size <= stores.size
  claim if has_each_store_once(stores) { has_each_store_once(result) }

  stores.filter(store => not @failed.any(casualty => has_suspect(store, casualty.equipment)))
}

proof fn held_unless_different(store: Store, failed: [Store], found: [Cause]) {
  require every casualty in failed {
    any cause in found { holds_back(cause, casualty) }
  }

  require every cause in found { not holds_back(cause, store) }
  claim differs_from_all(store, failed)
}

// Whether the rollout has halted, or the store is held back.
pub spec fn is_barred(store: Store, progress: Progress, diagnosis: Diagnosis) -> Bool {
  has_halted(progress, diagnosis) or any cause in diagnosis.causes {
    every suspect in cause.suspects { has_suspect(store, suspect) }
  }
}

// Whether every store that's still waiting is barred, apart from the pilots.
pub spec fn may_stop(progress: Progress, diagnosis: Diagnosis, pilots: Pilots) -> Bool {
  every store in progress.waiting {
    pilots.has(store.name) or is_barred(store, progress, diagnosis)
  }
}

// Whether the store shares a piece of equipment with a failed one, or a pair that never passed
// together.
spec fn is_under_suspicion(store: Store, progress: Progress) -> Bool {
  any casualty in progress.failed {
    any suspect: Suspect {
      1 <= suspect.size <= 2
        and has_suspect(store, suspect)
        and has_suspect(casualty, suspect)
        and every other in progress.passed { not has_suspect(other, suspect) }
    }
  }
}

// The waiting stores that no halt or hold keeps from being tried.
fn Progress.allowed(self, diagnosis: Diagnosis) -> List<Store> {
  if @halt(diagnosis) is not none { return [] }
  @waiting.filter(store => not diagnosis.causes.any(cause => holds_back(cause, store)))
}

// Being a pilot lifts no hold or halt.
pub fn Progress.pilot_wave(self, small: SmallSize, pilots: Pilots) -> Wave {
  claim keeps_partners_apart(result.stores) and has_each_store_once(result.stores)
  claim result.stores.size <= small or has_only_passed_equipment(result.stores, @passed)
  claim every store in result.stores { @waiting.has(store) and pilots.has(store.name) }
  claim every store in result.stores { not is_barred(store, self, @diagnosis()) }
  claim every store in result.stores { differs_from_all(store, @failed) }

  // The pilots' turn lasts while any of them can be tried, and only a failure keeps one from that.
  claim result.stores.is_empty() == every store in @waiting {
    not pilots.has(store.name) or is_barred(store, self, @diagnosis())
  }

  claim if @failed.is_empty() and result.stores.is_empty() {
    every store in @waiting { not pilots.has(store.name) }
  }

  diagnosis = @diagnosis()
  allowed = @allowed(diagnosis)
  prove every store in allowed { differs_from_all(store, @failed) } by {
    held_unless_different(store, @failed, diagnosis.causes)
  }

  Wave { stores: planning.pilot_wave(allowed, @passed, small, pilots), purpose: :pilots }
}

// The next wave once the pilots have had their turn. One that was held back then has missed it,
// even if later results lift its hold.
pub fn Progress.next_wave(self, small: SmallSize, pilots: Pilots = Set()) -> Wave {
  claim keeps_partners_apart(result.stores)
  claim has_each_store_once(result.stores)
  claim every store in result.stores { @waiting.has(store) and not pilots.has(store.name) }
  claim result.stores.size <= max(small, 2 * @passed.size)
  claim result.stores.size <= small or has_only_passed_equipment(result.stores, @passed)

  // No store is tried that has all the equipment of one that failed.
  claim every store in result.stores { differs_from_all(store, @failed) }

  // While nothing has failed, the rollout goes on until none of these stores is waiting.
  claim if @failed.is_empty() {
    result.stores.is_empty() == every store in @waiting { pilots.has(store.name) }
  }

  // After a failure, it stops just when it has halted or has only held-back stores left.
  claim result.stores.is_empty() == may_stop(self, @diagnosis(), pilots)

  // So unless the failures outnumber the passes, or one has only equipment that passed, no store
  // goes without the release whose own equipment isn't in doubt.
  claim if result.stores.is_empty() {
    @failed.size > @passed.size
      or any store in @failed { is_cleared(store, @passed) }
      or every store in @waiting { pilots.has(store.name) or is_under_suspicion(store, self) }
  }

  diagnosis = @diagnosis()
  var allowed = @allowed(diagnosis)
  allowed.retain(store => not pilots.has(store.name))
  prove every store in allowed { differs_from_all(store, @failed) } by {
    held_unless_different(store, @failed, diagnosis.causes)
  }

  unsuspected = allowed.filter(store => suspect_count(store, diagnosis.causes) == 0)
  if not unsuspected.is_empty() {
    return Wave { stores: planning.next_wave(unsuspected, @passed, small) }
  }

  probe = allowed.min_by(store => suspect_count(store, diagnosis.causes))
    else return Wave { stores: [] }
  Wave { stores: [probe], purpose: :probe }
}

fn suspect_count(store: Store, found: [Cause]) -> Int {
  found.sum(cause => cause.suspects.count(suspect => has_suspect(store, suspect)))
}
