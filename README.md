# Substitutes for the Storeroom

This web page helps a hospital's storeroom buyer when a supply has run out. It shortlists stand-ins,
shows which other supplies would have to change with each one, and drafts a comparison for clinical
staff to approve. New tubing may need a new holder, and that holder a new clamp.

The hospital and its catalog are made up. The page has no server, so what you enter stays in your
browser. It's written in Stet, whose pages are experimental, and has been tried only in Chromium.

## From a shortage to a draft

Run `stet run --watch`, which needs Node 22.15 or later, and open the address that it prints.

1. The **Finder** opens on Aldery Flowline 20, an IV tubing that the supplier is out of. The shelf
   has "735 pieces, or 5 days". Under "Must match", Drop factor, Latex and DEHP are ticked.
2. The shortlist has five stand-ins. Number 1 is Aldery Flowline Slim, with "2 knock-on changes" and
   "34 days of supply".
3. Its drawing shows those changes. In Intensive care and Emergency, Aldery Snap Holder changes to
   Corvane Wide-Jaw Holder, and so Aldery Dovetail Clamp changes to Brack Screw Clamp. The order for
   30 days comes to $9,192.25.
4. Press **Draft the comparison**, which sets the first three stand-ins side by side.
5. Press **Copy as text**, and the page says "The draft is copied." Send it to clinical staff, who
   sign it off outside the page. Its first option ends like this:

       - Supply: 34 days
       - Order for 30 days: 28 cases of Aldery Flowline Slim
           5 boxes of Corvane Wide-Jaw Holder
           37 pieces of Brack Screw Clamp
       - Cost: $9,192.25
       - Cautions: None

In the finder you can also pick another item, recount its shelf, change the days, or open **Split by
ward** to share the wards between two stand-ins. Where a fit is unknown, try the two items together
and **Record** that bench check, and the ranking follows at once. **Fit records** shows every pair
and its source. **Catalog** lists every item, and has **Start over**.

## What is proved, and what is only tested

The brief's three rules are proved, for any catalog, wards and records:

- **An unrecorded fit is never assumed.** A pair is unknown exactly when it has no record. See
  `Hospital.fit` in rules/hospital.stet.
- **A candidate that differs on a required property is never shortlisted,** and nor is one for which
  that property isn't recorded. See `shortlist` in rules/shortlist.stet.
- **Pieces, boxes and cases convert exactly,** and each line of an order is the fewest whole packs
  that meet its need, with what's on the shelf. See rules/packing.stet and `OrderLine`.

So are most of the rules on chains, ranks, orders and splits, and each subject below says which. The
proofs stop at these points:

- They cover the answers that the code works out, and don't promise that an answer is reached.
  Passing in your choices, drawing the page, saving and copying are only tested.
- Adding up a cost is only tested, and so is the choice among several replacements. The proofs about
  what's cheaper or ranks higher take both as given.
- They take as given which kinds join, which are reusable and which properties are critical. They
  also tell items apart by code, and wards by name. Tests hold those tables to their values, and
  check that no code or name is shared and that no ward uses two items of a kind.
- That numbers stay in range, including those that you type or have saved, is checked at run time.

The tests work through examples on the page, and read it back under random bench checks. They also
compare replacements, orders, costs and splits with a plain model in random hospitals.

## Limits

- A split's draft may leave out a bench check that decided who gets what, since it names only the
  checks behind the split's own chains and cautions.
- "Longest supply" doesn't choose a companion's replacement, so another one might have lasted longer.

## The rules

A *companion* is a supply that a ward uses with the missing item. It *joins* that item, as a holder
joins tubing, or joins another companion. A *plan* is all that follows from switching to one
stand-in, or from a *split* between two. Its *chain* on a ward is the companions that were checked
there, and any replacements. A *misfit* is two joined supplies that are recorded not to fit. A *dead
end* is a companion that doesn't fit a new item, and has no suitable replacement that's known to.

### Fits and bench checks

These are proved:

- A pair's last record stands, and a bench check overrules the catalog until it's removed. Adding or
  removing a check changes the fit of no other pair.
- A check contradicts the catalog just when the catalog's record says the opposite.

These are only tested:

- Such a check's line in the draft and the pair's dialog end with that record's source, as in
  "Overrules: Aldery data sheet".
- Removing or overwriting a check has no Undo.

### Chains

These are proved:

- A plan has just the wards that use the missing item. On each, it checks every supply that joins
  the stand-in, every further one that joins a replacement, and no others. It says that one fits, or
  has to change, only if a record does.
- A replacement is recorded to fit, and can be had. It matches its companion on the critical
  properties, even unticked ones, and on every "Must match" that you've ticked for that companion.
  An unrecorded value doesn't match.
- The items to try at a dead end are just those that match in that way, can be had, and have no
  record of the fit.
- If a ward uses at most one item of each kind, no companion comes up twice. After the switch, two
  new items that join then always fit, and a misfit with one new item is always a dead end.
- Each change, unknown fit and dead end is listed once, with just the wards that have it, and the
  card counts that list. Every ward is drawn, and wards share a drawing only if they have the same
  stand-in and chain.

These are only tested:

- Of several replacements, the one with the fewest further dead ends, unknown fits and changes is
  chosen, in that order. Next comes the one that would last longest if it took over all of the
  companion's use on top of its own, and then the one with the most pieces. Each is chosen by itself,
  for its own ward, even where another would suit every ward.
- Wherever a companion changes or is a dead end, the finder and the draft name its ticks that aren't
  critical, as in "Must match: Filter".

### The shortlist

These are proved:

- It has every other item of the kind that matches, unless there's none to be had. Each candidate
  and replacement is the catalog's own, with its packing, price and stock.
- Candidates whose new fits are all confirmed come first, then those with an unknown fit, and last
  those with a dead end. Each group goes by changes and then days of supply, or the other way round
  under "Longest supply". An unknown fit or a dead end weighs as one change.
- A property is a difference exactly when it doesn't match or isn't recorded.

These are only tested:

- Critical properties start out ticked, and you can untick them for the stand-in.
- The card and the draft show every difference.

### Orders and days of supply

These are proved:

- An order has one line for each item that's brought to a ward, and no others. A reusable item is
  needed once for each one that it replaces. Any other is needed for the days asked for, at the rate
  that the whole hospital will use it after the switch.
- Days of supply are those of the order's scarcest item, rounded down. They count its shelf and the
  supplier's stock, shared with the wards that already use it. Too few of a reusable item make them
  0. Companions that stay, and what's left of the missing item, aren't counted.
- A recount sets that item's shelf to just what was counted, and changes no other stock or ward.

These are only tested:

- An order lists the stand-ins before the companions, and shows the whole need even if the supplier
  has less.
- An order and its supply count only the known changes. While there's an unknown fit or a dead end,
  the draft says that the cost may grow and the supply may shrink.
- A single stand-in's supply names a companion as its limit only if that runs out sooner, and of
  several, the first in the order. "Lasting" names none.

### Using up what's left

These are proved:

- While "Use up what's left first" is ticked, the missing item's shelf comes off the stand-ins' need,
  before their own shelves are counted. Nothing comes off for a reusable item.
- Each piece comes off only once. A stand-in has no more off than the wards that switch to it would
  use in the days ordered for, and up to that, the whole shelf comes off. So companions, and wards
  that already use the stand-in, are still ordered for in full.
- The tick never raises a plan's cost, or changes its days of supply or what it's ranked by, as long
  as each ward keeps its stand-in and no price is negative.

These are only tested:

- The tick starts off, and is saved for each missing item. A reusable item doesn't have it.
- A split's stand-ins share the shelf in proportion to their wards' daily use. The first in the order
  has its share rounded down, and the other has the rest.
- Costs and cautions follow the smaller order. So the tick can change who gets what in the split,
  though that never costs more, and keeps its group, changes and days. Candidates that tie keep their
  places.
- The note under a need says how many pieces came off. While something is left, the draft's opening
  ends "The orders count on using these up first."

### Cautions

A caution changes no group, rank, supply, order or cost. The finder and the draft give six kinds, in
this order. A companion whose new fit is unknown, or that's a dead end, counts as staying.

1. The supplier has less than the order.
2. Delivery takes longer than the missing item's shelf lasts.
3. Two supplies that both stay are a misfit. Only kinds that join the missing item's count, directly
   or through others. The card flags this too, as "1 misfit stays".
4. A new holder has fewer slots than the old one, since holders are replaced one for one. Each such
   pair has its totals over the wards that make that change. Unrecorded slots give no caution.
5. What's left is being used up, and isn't recorded to fit a supply that would join it after the
   switch, whether that's new or stays. The caution says "isn't known to fit" or "doesn't fit".
6. A companion stays in a chain, isn't reusable, and the supplier has none. Its shelf lasts fewer
   days than are ordered for, at the hospital's present use. The caution gives the whole days that
   it lasts, and names only the wards whose chains keep it.

For kinds 3, 5 and 6, it's proved that every case is found and none is made up, with just the wards
that have it. The other kinds are only tested, and so is putting each case into one caution.

### Splitting by ward

These are proved:

- A split gives each ward that uses the missing item one shortlisted stand-in, and uses exactly two.
  Each ward has the chain that it would have under its stand-in alone.
- The proved rules on chains and orders hold across all its wards together. So a change that both
  halves cause counts once, and an item that both need has one line, rounded up once.
- You can fix a ward's stand-in, which it then gets whenever that's on the shortlist.
- No split that keeps your fixed wards ranks above the one that's found, or is level with it and
  cheaper. None is found only if there's none.
- It counts as better than a candidate just when it would rank above it, and not in a tie.
- The item that limits its supply is the scarcest, or of several, the first in the catalog.

These are only tested:

- In a full tie, the stand-in that's earlier in the catalog wins, at the first ward that differs.
- It has a card if there are at least two wards and two candidates. The card says "Better than any
  single stand-in" if it's better than the first, and its bar is on the shortlist's scale.
- Each missing item has its own fixed wards. While a fixed stand-in is off the shortlist, the opened
  split says that its ward isn't fixed. The choice holds again when the item is back, unless you
  press "Forget this choice".

### The draft

These are proved:

- Each option's heading names its stand-in, or a split's two with just the wards that get each.
- Each change, unknown fit and dead end has a line in that option's column, under the right heading.
  It names both items and all the wards.

The other rows are only tested, as are these rules:

- "Worth a bench check" lists the pairs to try at the dead ends, once each.
- "Bench checks used" names every check that went into an option, in the order of recording. That
  includes those on replacements that were passed over, and on misfits that stay. While what's left
  is being used up, it includes any on a supply that would join it, passed or failed.
- The split starts unticked, is the first column, and is always the current one. Its stand-ins are
  in the catalog's order, and its approval line repeats its heading. A property on which they differ
  has a line for each. While there's no split, its tick is out of sight, and is kept.

### Entries and saving

These are only tested:

- A number is saved when you leave its field, and anything else at once, where a crash can't lose
  it. Every screen warns while entries can't be saved, or what was saved can't be read.
- The days are a whole number from 1 to 365, and a count is one from 0 to 999,999. Anything else gets
  a message that says so, and the old value stays. An emptied count is 0, and emptied days go back to
  what they were, with no message.

## The code

A change has to pass both of the first two commands.

    stet prove --thorough
    stet test --thorough --scripts   # some tests need Chromium
    stet release                     # writes the site to site/dist

The code is in site/src, and each .tests file is beside what it tests.

- rules/ has the rules, with no vars or views. shortlist.stet and splits.stet rank the plans that
  plans.stet builds. The split tries every way, which here is at most 840 and takes under a tenth of
  a second, but each further ward would double it.
- rules/cautions/ decides the cautions, and wording.stet words them.
- rules/proof_only/ has specs and lemmas, and none of it runs. A spec, like the model in
  rules/model.tests, stays apart from the code that it checks, even where it looks like a copy.
- data/ has the catalog, the wards' use and the fit records, as CSV files that are read at build time.
- desk.stet has the state, saved.stet what's stored, draft.stet the comparison, and views/ the page.
- Tests share their helpers in rules/examples.tests and views/steps.tests.

The page uses Stet's look, data_table, combobox, dialog, tabs, toasts, tooltips and icons. It leaves
these parts:

- tree_view, since a chain of changes is a drawing to take in at once, with nothing to fold or select.
- MultiSelect, since the few properties and their values should all stay in sight.
- The menus' select, since a ward's choices are plain names, which the browser's own select shows.
- diff_view, which compares two texts, where the draft compares several items.
- panes, since the two columns scroll with the page and stack on a phone.

The supplies have their own drawings, since general icons wouldn't tell a holder from a clamp.
