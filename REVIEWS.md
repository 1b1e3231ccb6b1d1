# Reviews

## 2027-01-08, of commit 1954681

**No bug was found.** Four gaps could hurt a user, and are below for the owner to decide.

What was tried, on the release build in Chromium:

- A separate model, written from README.md, against the page, with each item that's in use as the
  missing one. It ran under about 1,500 random sets of bench checks, ticks, recounts, days and fixed
  wards. The ranks, splits, orders, costs, days of supply and cautions (but for lost slots) agreed
  on all 4,354 options.
- Odd numbers, in English, German and French browsers, and odd text in the note. A search for every
  item by its name and its code. Sorting and searching the catalog.
- Changing earlier entries, ticking and unticking the draft's options, and a fixed stand-in that
  leaves the shortlist and comes back. Copying the draft, printing it, and narrow windows.
- Two tabs, full storage, a save that's cut short, and a browser that's killed just after an entry
  or Start over.

### For the owner to decide

Each starts from a fresh page. They're worst first.

1. **Using up what's left can leave other wards with nothing ordered, and no caution.** This is
   README.md's open question, and it follows the ticket. Pick Brack Softliner 1000, tick "Use up
   what's left first", order for 7 days or fewer, and open Corvane Vacpouch 1000. The order is 0
   cases. But Maternity and Pediatrics use 7 Vacpouches a day, there's none on the shelf, and the
   Softliner is recorded not to fit their canisters. It happens at the usual 30 days too, if the
   Softliner's cases are recounted as 30. Those wards are then 210 short, and the draft says
   "Cautions: None". Should only the switching wards' use come off?
2. **The orders count on using up an item that's recorded not to fit.** Record that Aldery Flowline
   20 doesn't fit Aldery Swab Cap, which Intensive care and Emergency use with it, and tick "Use up
   what's left first". All 735 pieces still come off Aldery Flowline Slim's order. Its column has no
   caution and no bench check, since the caution on misfits leaves out an item that's being
   replaced. Should it have one while the tick keeps that item on the wards?
3. **The draft doesn't name a bench check that decided the split.** Record that Ostrel Monoline
   doesn't fit Aldery Swab Cap. The split goes from Slim and Monoline, with no changes, for
   $8,189.00, to Slim and Pellam Steadydrip, with one, for $9,740.50. Its column says "Bench checks
   used: None", since that row covers only its own chains. So the approvers can't see that one
   person's check ruled out the easier split. Should they?
4. **"Longest supply" can hide a much longer supply.** As README.md says, a companion's replacement
   goes by the fewest changes even then. Record that Brack Softliner Gel doesn't fit Brack Suction
   Hose, and that it fits Tessaly Ribbed Hose. Pick Corvane Oval Canister, choose "Longest supply",
   and open Brack Round Canister. Two wards are moved to Brack Softliner 1000, which the supplier is
   out of, so it lasts 7 days, with a caution. The Gel would last 65 days, for one more change, and
   is never mentioned. Should the priority decide replacements too?

## 2027-01-08, second review, of commit 023bb42

**No bug was found.** Three more gaps could hurt a user, and are below for the owner to decide.

This looked where the first review didn't, on the release build in Chromium:

- Stale screens. Two tabs took random clicks, keys, bench checks, Back and Start over. All 1,660
  times that a screen was compared with a freshly loaded one, they were the same.
- The caution on lost slots, worked out from the wards' data and the drawn chains on those runs. It
  came up 71 times, and always agreed.
- Upgrades from development builds of three earlier versions. Every entry was carried over, and an
  old tab that was left open erased nothing of the new one's.
- Blocked storage, coming back from another site after Start over, a site in a subfolder, and odd
  addresses. Undo and composed text in the note. A bench check by keyboard, and saved twice.
- Printing in dark mode with a notice showing. Every item's chains at six widths, with no property
  ticked. Every item's draft on a fresh page, with all its options, read through.

### For the owner to decide

Each starts from a fresh page. They're worst first.

1. **Using up what's left can count on a fit that nobody has recorded.** Pick Aldery Swab Cap, and
   tick "Use up what's left first". Corvane Scrub Cap's order falls from 32 boxes to 12, counting on
   19 days of Swab Caps. But that option also replaces Aldery Flowline 20, which has 5 days left and
   none at the supplier, with Norwick Infusa. So most of the Swab Caps must go on Infusa, and that
   pair is unknown. The draft says "Every new fit is confirmed", "Unknown fits: None" and "Cautions:
   None". It's the same after a bench check finds that they don't fit, when Intensive care and
   Emergency would be about 2,200 caps short. The order follows the ticket, and README.md says that
   this isn't checked, but SPEC.md says that an unrecorded fit is never assumed. Unlike the first
   review's second gap, it needs no bench check, and the other item is one that the plan brings in.
   Should there be a caution where what's being used up isn't known to fit a replacement?
2. **A fit can be confirmed against a companion that's about to run out.** As README.md says,
   companions that stay aren't counted. Pick Corvane Wide-Jaw Holder. Number 1 is Aldery Snap Holder,
   with a "Lasting" supply and no caution, since it fits Aldery Flowline 20. But that tubing has 5
   days left and none at the supplier, and all three of its confirmed stand-ins are recorded not to
   fit the Snap Holder. Maternity would buy holders and clamps, and could have to change them again
   within the week. Should there be a caution where a companion that stays is out of stock?
3. **The approvers can't see that a bench check contradicts the maker.** Record that Aldery Flowline
   Slim fits Aldery Snap Holder, which Aldery's data sheet says it doesn't. Slim then has no changes.
   The draft names the check just as it would one on an unknown pair, and says "Cautions: None". The
   pair's dialog no longer shows the data sheet either. Should they name the record that's overruled?

Also noticed, and not counted: opening "Draft the comparison" with the middle button doesn't add
that candidate to the draft, though Ctrl-click does. A number that's out of range gets "This isn't
valid.", and not the sentence with its limits that the code has for it.
