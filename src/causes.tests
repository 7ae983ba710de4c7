import ./testing/samples { Model, Sketch, chain_of, stores_with }

fn blamed(failed: Str, passed: Str) -> Text {
  diagnosis = diagnose(stores_with(failed), stores_with(passed))
  causes = diagnosis.causes.map(cause => cause.description())
  (causes + diagnosis.unexplained.map(store => "{store.name} unexplained")).join("; ")
}

test "one failure leaves all of its untried equipment under suspicion" {
  expect blamed("T1,S1,P1", "T2,S2,P2") == "T1 or S1 or P1"
  expect blamed("T1,S1,P1", "T1,S2,P2") == "S1 or P1"
}

test "what the failing stores share is blamed" {
  expect blamed("T1,S1,P1 T2,S1,P2", "T3,S3,P3") == "S1"
}

test "failures with nothing in common have separate causes, the commonest first" {
  expect blamed("T9,S1 T1,S9 T2,S9", "T1,S1 T2,S1") == "S9; T9"
}

test "two things that only fail together are blamed together" {
  expect blamed("T1,S2,P1", "T1,S1,P1 T2,S2,P1") == "S2 with T1"
}

test "a pair that explains more beats one store's rare equipment" {
  expect blamed("T1,S2,P9 T1,S2,P1", "T1,S1,P1 T2,S2,P1") == "S2 with T1"
}

test "a failure is unexplained if the same equipment has passed" {
  expect blamed("T1,S1", "T1,S1") == "T1,S1 unexplained"
  expect blamed("", "T1") == ""
}

test "one bad scale is always among the suspects" (sketches: List<Sketch>, bad: Model) {
  scale = "scale={bad}"
  chain = chain_of(sketches)
  failed = chain.filter(store => store.equipment.has(scale))
  diagnosis = diagnose(failed, chain.filter(store => not store.equipment.has(scale)))
  expect diagnosis.unexplained.is_empty() and diagnosis.causes.size == min(failed.size, 1)
  expect diagnosis.causes.all(cause => cause.suspects.has([scale]) and cause.stores == failed)
}
