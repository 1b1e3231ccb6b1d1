// The state of the buyer's desk. The views read it, and change it through the functions here.
import router
import storage
import ./data/sample
import ./draft { Draft }
import ./rules/fits { Pair, Record }
import ./rules/kinds { Property }
import ./rules/orders { CoverDays }
import ./rules/packing { Unit }
import ./rules/plans { Plan }
import ./rules/shortlist { Priority, Request }
import ./rules/splits
import ./saved { Choices, Counted, Saved, ShelfCount }

const usually_compared = 3

// Earlier releases saved here, and what they left stands until the first save in `store`.
live earlier = storage.slot("storeroom", Saved {})

// A change starts from the value that `change` gives it, which may be newer than this tab's.
live store = storage.slot("storeroom", @earlier.value, area: :unsent)  // This outlasts a crash.

pub live is_unsaved = @store.has_failed
pub live is_unreadable = @store.is_unreadable or (@store.found is none and @earlier.is_unreadable)

pub live hospital = @store.value.applied_to(sample.larkfield)

// The missing item is in the address, so that Back works and each tab can have its own.
pub live missing = @hospital.item(router.query("item") else "") else @hospital.items[0]
pub live wards = @hospital.wards_using(@missing)
pub live properties = @hospital.properties_of(@missing.kind)

live choices = @store.value.choices.get(@missing.code) else Choices {}

pub live request = Request {
  missing: @missing,
  required: @choices.required else @hospital.critical_properties_of(@missing.kind),
  cover_days: @store.value.cover_days,
  priority: @store.value.priority,
  is_using_up: @choices.is_using_up,
}

// If no ward uses the item, there's nothing to check against, and every candidate would pass.
pub live candidates = if @wards.is_empty() { [] } else { shortlist.shortlist(@hospital, @request) }

pub live can_split = @wards.size >= 2 and @candidates.size >= 2
pub live fixed = @choices.fixed
pub live split = splits.best_split(@hospital, @request, @fixed)

pub live compared_codes =
  @choices.compared else @candidates.first_items(usually_compared).map(it => it.item.code)

pub live is_split_compared = @choices.is_split_compared

live compared_split: List<Plan> = if @is_split_compared and @split is some(plan) {
  [plan]
} else {
  []
}

// These are drawn from the shortlist, so a ticked candidate drops out once it's ruled out.
pub live compared =
  @compared_split + @candidates.filter(it => @compared_codes.has(it.item.code)).map(it => it.plan)

pub live memo = Draft(@hospital, @request, @compared)

pub live note = @choices.note

live packed = @missing.packing.to_count(@missing.shelf_pieces)

pub live shelf_count = @store.value.counts.get(@missing.code)
  else ShelfCount { cases: @packed.cases, boxes: @packed.boxes, pieces: @packed.pieces }

pub fn set_required(property: Property, is_required: Bool) {
  (code, shown) = (@missing.code, @request.required)
  @store.change(it => {
    before = it.choices_for(code).required else shown
    required =
      Property.all.filter(other => if other == property { is_required } else { before.has(other) })
    it.choices_for(code).required = required
  })
}

pub fn set_priority(priority: Priority) { @store.change(it => it.priority = priority) }

pub fn set_cover_days(days: CoverDays) { @store.change(it => it.cover_days = days) }

pub fn set_shelf_count(unit: Unit, amount: Counted) {
  (code, count) = (@missing.code, @shelf_count)
  @store.change(it => it.counts.get_or_insert(code, count).amount(unit) = amount)
}

pub fn set_using_up(is_using_up: Bool) {
  code = @missing.code
  @store.change(it => it.choices_for(code).is_using_up = is_using_up)
}

pub fn add_check(record: Record) { @store.change(it => it.add_check(record)) }

pub fn remove_check(pair: Pair) { @store.change(it => it.remove_check(pair)) }

pub fn set_compared(candidate: Str, is_compared: Bool) {
  (code, shown) = (@missing.code, @compared_codes)
  @store.change(it => {
    before = it.choices_for(code).compared else shown
    var codes = before.filter(other => other != candidate)
    if is_compared { codes.push(candidate) }
    it.choices_for(code).compared = codes
  })
}

pub fn set_split_compared(is_compared: Bool) {
  code = @missing.code
  @store.change(it => it.choices_for(code).is_split_compared = is_compared)
}

// With no candidate, the ward gets whichever is best for the split.
pub fn set_fixed(ward_name: Str, candidate: Text?) {
  code = @missing.code
  @store.change(it => {
    edit by_ward = it.choices_for(code).fixed
    if candidate is some(chosen) {
      by_ward[ward_name] = chosen
    } else {
      _ = by_ward.swap_remove(ward_name)
    }
  })
}

pub fn set_note(text: Str) {
  code = @missing.code
  @store.change(it => it.choices_for(code).note = text)
}

pub fn start_over() {
  @earlier.set(Saved {})
  @store.set(Saved {})
}
