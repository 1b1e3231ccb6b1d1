// The proofs take these tables as given, so a slip in one would leave every claim true.

test "these are the only properties on which a replacement may differ" {
  expect Property.all.filter(property => not property.is_critical)
    == [:length, :filter, :ports, :slots, :material, :gel, :scale, :contact]
}

test "only hardware is bought once" {
  expect Kind.all.filter(kind => kind.is_reusable)
    == [:holder, :clamp, :canister, :bracket, :leads, :cable]
}

test "each kind joins just those that it touches in use" {
  joints = Kind.all.flat_map(kind => {
    later = Kind.all[Int(kind)..].filter(other => kind.joins(other) and other.joins(kind))
    later.map(other => "{kind.name} {other.name}")
  })

  expect joints == [
    "tubing holder",
    "tubing cap",
    "tubing extension",
    "holder clamp",
    "liner canister",
    "liner hose",
    "canister bracket",
    "syringe feeding_tube",
    "syringe adapter",
    "electrode leads",
    "leads cable",
  ]
}
