// The kinds of supplies, which of them join to each other, and the properties that describe them.

pub table Family | label: Str {
  infusion       | "Infusion"
  suction        | "Suction"
  feeding        | "Tube feeding"
  monitoring     | "Heart monitoring"
}

// A reusable item is counted by how many are in service, and any other by how many are used a day.
pub table Kind | label: Str        | noun: Str         | family: Family | is_reusable: Bool {
  tubing       | "IV tubing"       | "IV tubing"       | :infusion      | false
  holder       | "Line holder"     | "line holder"     | :infusion      | true
  clamp        | "Pole clamp"      | "pole clamp"      | :infusion      | true
  cap          | "Port cap"        | "port cap"        | :infusion      | false
  extension    | "Extension set"   | "extension set"   | :infusion      | false
  liner        | "Suction liner"   | "suction liner"   | :suction       | false
  canister     | "Canister"        | "canister"        | :suction       | true
  bracket      | "Wall bracket"    | "wall bracket"    | :suction       | true
  hose         | "Suction hose"    | "suction hose"    | :suction       | false
  syringe      | "Feeding syringe" | "feeding syringe" | :feeding       | false
  feeding_tube | "Feeding tube"    | "feeding tube"    | :feeding       | false
  adapter      | "Bottle adapter"  | "bottle adapter"  | :feeding       | false
  electrode    | "ECG electrode"   | "ECG electrode"   | :monitoring    | false
  leads        | "Lead set"        | "lead set"        | :monitoring    | true
  cable        | "Trunk cable"     | "trunk cable"     | :monitoring    | true
}

pub table attaches_to(kind: Kind) -> Kind? {
  :holder or :cap or :extension               => :tubing
  :clamp                                      => :holder
  :canister or :hose                          => :liner
  :bracket                                    => :canister
  :feeding_tube or :adapter                   => :syringe
  :leads                                      => :electrode
  :cable                                      => :leads
  :tubing or :liner or :syringe or :electrode => none
}

// Each kind attaches to an earlier one, so the joints make no loop. A change can then reach a
// companion by only one path, as kind_paths.stet proves.
claim every kind: Kind {
  if attaches_to(kind) is some(other) { Int(other) < Int(kind) }
}

// A family is just the kinds that join each other, directly or through other kinds.
claim every a: Kind {
  every b: Kind { (a.family == b.family) == (base_of(a) == base_of(b)) }
}

spec fn base_of(kind: Kind) -> Kind {
  decreases Int(kind)

  if attaches_to(kind) is some(other) { base_of(other) } else { kind }
}

// Whether items of these two kinds touch in use, and so have to fit each other.
pub fn Kind.joins(self, other: Kind) -> Bool {
  attaches_to(self) == other or attaches_to(other) == self
}

// A critical property starts out marked as one that must match, and a companion's replacement
// always has to match on it.
pub table Property | label: Str       | is_critical: Bool {
  drop_factor      | "Drop factor"    | true
  latex            | "Latex"          | true
  dehp             | "DEHP"           | true
  disinfectant     | "Disinfectant"   | true
  light_shield     | "Light shield"   | true
  capacity         | "Capacity"       | true
  overflow_valve   | "Overflow valve" | true
  connector        | "Connector"      | true
  bore             | "Bore"           | true
  patients         | "Patients"       | true
  wires            | "Wires"          | true
  length           | "Length"         | false
  filter           | "Filter"         | false
  ports            | "Ports"          | false
  slots            | "Slots"          | false
  material         | "Material"       | false
  gel              | "Gel"            | false
  scale            | "Scale"          | false
  contact          | "Contact"        | false
}
