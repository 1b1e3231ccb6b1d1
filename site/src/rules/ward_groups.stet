// Groups a plan's wards for the page: by the stand-in that they get, or by their whole chain.
import ./hospital { Item }
import ./knock_on { Joint }
import ./plans { Plan }

// A stand-in, and the wards that get it.
pub data Share { item: Item, ward_names: List<Text> }

// Who gets what, in the catalog's order.
pub fn shares_of(plan: Plan) -> List<Share> {
  items: List<Item> = match plan.stand_ins {
    :single(item) => [item]
    :split(first, second) => [first, second]
  }

  items.map(item => Share {
    item,
    ward_names: plan.wards.filter(on_ward => on_ward.gets(item)).map(on_ward => on_ward.ward.name),
  })
}

// Wards on which a switch plays out in the same way.
pub data Setup { stand_in: Item, joints: List<Joint>, ward_names: List<Text> }

pub fn setups_of(plan: Plan) -> List<Setup> {
  // Every ward is drawn, with its own stand-in and joints and no other ward's.
  claim every on_ward in plan.wards {
    any setup in result {
      setup.ward_names.has(on_ward.ward.name)
        and setup.stand_in.code == on_ward.stand_in.code
        and setup.joints == on_ward.joints
    }
  }

  claim every setup in result {
    not setup.ward_names.is_empty() and every name in setup.ward_names {
      any on_ward in plan.wards {
        on_ward.ward.name == name
          and setup.stand_in.code == on_ward.stand_in.code
          and setup.joints == on_ward.joints
      }
    }
  }

  claim result.sum(setup => setup.ward_names.size) == plan.wards.size

  var setups = List<Setup>()
  for on_ward in plan.wards {
    (stand_in, joints) = (on_ward.stand_in, on_ward.joints)
    if edit setups.first_where(it => it.stand_in.code == stand_in.code and it.joints == joints)
        is some(setup) {
      setup.ward_names.push(on_ward.ward.name)
    } else {
      setups.push(Setup { stand_in, joints, ward_names: [on_ward.ward.name] })
    }
  }

  setups
}
