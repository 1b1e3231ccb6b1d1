// Sums up a plan's changes, unknown fits and dead ends, each once however many wards share it.
import ./knock_on { Joint, Tally }
import ./plans { Plan, WardPlan }

// A change to make or a question to answer, with all the wards that it comes up on.
pub data Finding { joint: Joint, ward_names: List<Text> }

// Two joints make one finding if they're the same change, or the same question about the same pair.
pub spec fn are_alike(a: Joint, b: Joint) -> Bool {
  a.companion.code == b.companion.code and match a.outcome {
    :stays => false
    :unknown => b.outcome is :unknown and a.incoming.code == b.incoming.code
    :dead_end => b.outcome is :dead_end and a.incoming.code == b.incoming.code
    :changes_to(one) => b.outcome is :changes_to(other) and one.code == other.code
  }
}

pub spec fn Finding.is_true_of(self, wards: [WardPlan]) -> Bool {
  not @ward_names.is_empty() and every name in @ward_names {
    any on_ward in wards {
      on_ward.ward.name == name and any joint in on_ward.joints { are_alike(@joint, joint) }
    }
  }
}

// What a finding is filed under. Each case has the companion's code, and then the other item's.
type Matter = change(Text, Text) | unknown(Text, Text) | dead_end(Text, Text)

fn matter_of(joint: Joint) -> Matter? {
  match joint.outcome {
    :stays => none
    :changes_to(replacement) => :change(joint.companion.code, replacement.code)
    :unknown => :unknown(joint.companion.code, joint.incoming.code)
    :dead_end => :dead_end(joint.companion.code, joint.incoming.code)
  }
}

pub fn findings_of(plan: Plan) -> List<Finding> {
  // None is left out, and nor is any ward that has it.
  claim every on_ward in plan.wards {
    every joint in on_ward.joints {
      joint.outcome is :stays or any finding in result {
        are_alike(finding.joint, joint) and finding.ward_names.has(on_ward.ward.name)
      }
    }
  }

  // None is made up, or put down to a ward that doesn't have it.
  claim every finding in result { finding.is_true_of(plan.wards) }
  claim every later, finding in result {
    every earlier in 0..later { not are_alike(result[earlier].joint, finding.joint) }
  }

  var findings = Map<Matter, Finding>()
  for done, on_ward in plan.wards {
    invariant all_come_from(findings, plan.wards)
    invariant every past in plan.wards[..done] { are_filed(past.joints, past.ward.name, findings) }

    for at, joint in on_ward.joints {
      invariant all_come_from(findings, plan.wards)
      invariant every past in plan.wards[..done] {
        are_filed(past.joints, past.ward.name, findings)
      }

      invariant are_filed(on_ward.joints[..at], on_ward.ward.name, findings)

      matter = matter_of(joint) else continue
      edit finding = findings.get_or_insert(matter, Finding { joint, ward_names: [] })
      finding.ward_names.push(on_ward.ward.name)
    }
  }

  findings.values()
}

spec fn are_filed(joints: [Joint], ward_name: Text, findings: Map<Matter, Finding>) -> Bool {
  every joint in joints {
    if matter_of(joint) is some(matter) {
      findings.get(matter) is some(finding) and finding.ward_names.has(ward_name)
    }
  }
}

spec fn all_come_from(findings: Map<Matter, Finding>, wards: [WardPlan]) -> Bool {
  every matter, finding in findings {
    matter_of(finding.joint) == matter and finding.is_true_of(wards)
  }
}

pub fn tally_of(plan: Plan) -> Tally {
  claim result.unknowns == findings_of(plan).count(finding => finding.joint.outcome is :unknown)
  claim result.dead_ends == findings_of(plan).count(finding => finding.joint.outcome is :dead_end)
  claim result.changes
    == findings_of(plan).count(finding => finding.joint.outcome is :changes_to(_))
  claim result.changes + result.unknowns + result.dead_ends == findings_of(plan).size

  // A card is never silent about an unknown fit or a dead end on any ward.
  claim (result.unknowns > 0) == plan.has_unknown_fit()
  claim (result.dead_ends > 0) == plan.has_dead_end()

  prove every finding in findings_of(plan) {
    any on_ward in plan.wards {
      on_ward.ward.name == finding.ward_names[0]
        and any joint in on_ward.joints { are_alike(finding.joint, joint) }
    }
  }

  knock_on.tally(findings_of(plan).map(finding => finding.joint))
}
