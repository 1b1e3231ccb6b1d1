# Substitutes for the Storeroom

A web page that shortlists stand-ins for a hospital supply that has run out, and shows which
companion supplies would have to change with each one. New tubing may need a new holder, and that
holder a new clamp. The hospital, its catalog and its records are all made up.

It's written in Stet, whose pages are experimental, and has been tried only in Chromium. It has no
server. What you enter stays in your browser.

    stet run --watch                 # serves the page, with Node 22.15 or later
    stet prove --thorough
    stet test --thorough --scripts   # some tests need Chromium
    stet release                     # writes the site to site/dist

## Using it

1. In **Finder**, pick the missing item and tick the properties that must match. You can recount
   its shelf, have what's left used up first, and say how many days to order for.
2. Open a candidate to see the chain of changes on each ward, and what to order.
3. Where a fit is unknown, try the two items together and **Record** the bench check. The ranking
   follows at once. To see it, record that Norwick Infusa's two unknown pairs fit.
4. Open **Split by ward** to see the best way to share the wards between two stand-ins. You can fix
   any ward's stand-in there.
5. In **Comparison**, choose the options and add a note. Print the draft or copy it for clinical
   staff, who sign it off outside the page.

**Fit records** shows every pair and its source. **Catalog** lists every item, and has Start over.

## The rules, and what's proved

These rules are proved for any catalog, wards and records, within the limits under "Where the proofs
stop". They use these words:

- A *companion* is a supply that a ward uses with the missing item. It *joins* that item, as a holder
  joins tubing, or joins another companion, as a clamp joins the holder.
- A *plan* is all that follows from switching to one stand-in, or from a *split* of the wards between
  two. Its *chain* on a ward is the companions that were checked there, and any replacements.
- A *misfit* is two joined supplies that are recorded not to fit. A *dead end* is a companion that
  doesn't fit a new item, and has no suitable replacement that's known to.

The rules:

- **An unrecorded fit is unknown, and never assumed.** A pair is unknown exactly when it has no
  record. A plan says that a companion fits, or has to change, only if a record says so, and it
  proposes only a replacement that's recorded to fit.
- **A pair's last record stands, and a bench check overrules the catalog.** Adding or removing a
  check changes the fit of no other pair. A check counts as contradicting the catalog just when the
  catalog's record says the opposite. Naming that record in the draft and the dialog is only tested.
- **No companion is skipped.** On every ward that uses the missing item, each supply that joins the
  stand-in is checked, and so is each further one that joins a replacement.
- **Nothing else is touched.** A plan has just the wards that use the missing item. Each companion
  in it is one that the ward uses, and that joins the stand-in or a replacement there. If a ward
  uses at most one item of each kind, none of its companions comes up twice.
- **A candidate that differs on a required property is never shortlisted,** and nor is one for which
  that property isn't recorded. Every other item of the kind is, unless there's none to be had.
- **A companion's replacement matches it on the critical properties,** such as latex and bore, **and
  on every "Must match" that you've ticked for that companion,** however far down the chain it is.
  The items to try at a dead end are just those that match in that way, can be had, and have no
  record of the fit.
- **A plan leaves no misfit unlisted.** A misfit between two companions that both stay is listed,
  with just the wards that keep both. If a ward uses at most one item of each kind, a misfit with
  one new item is always a dead end, and two new items that join always fit. This is about the wards
  after the switch, so it leaves out the missing item, which the next rule covers.
- **Using up what's left assumes no fit.** While it's ticked and something is left, each supply that
  would join the missing item after the switch, new or staying, is listed unless it's recorded to fit
  it, with just the wards that have it. Putting that list into cautions is only tested.
- **Each candidate and replacement is the catalog's own,** with its packing, price and stock. A
  property counts as a difference exactly when it doesn't match or isn't recorded. That the card and
  the draft show every difference is only tested.
- **The shortlist is in the promised order.** Confirmed candidates come first, then those with an
  unknown fit but no dead end, and then those with a dead end. Each group goes by changes and then
  days of supply, or the other way round if you choose. An unknown fit or a dead end weighs as one
  change.
- **A plan's summaries hide nothing.** Each change, unknown fit and dead end is listed once, with
  just the wards that have it, and the numbers on the card count that list. Wards are drawn together
  only if they have the same stand-in and chain, and none is left out.
- **The draft has a line for each change, unknown fit and dead end,** in that option's column and
  under the right heading. It names both items and all the wards.
- **Pieces, boxes and cases convert exactly,** in both directions. A recount sets that item's shelf
  to just what was counted, and changes nothing else about the items or the wards.
- **An order has one line for each item that's brought to a ward, and no others.** A reusable item
  is needed once for each one that it replaces. Any other is needed for the days asked for, at the
  rate that the whole hospital will use it after the switch, less anything that's used up first.
- **"Use up what's left first" takes pieces off the stand-ins' need alone, and each only once,** in a
  split too. No more comes off a stand-in than the wards that switch to it would use of the missing
  item in the days ordered for. Up to that, the whole shelf comes off. Nothing comes off while it's
  unticked, or for a reusable item.
- **What's left never reduces the order for a ward that doesn't use it.** Whatever comes off, an item
  that isn't reusable is still needed for all that the wards use of it today and won't give up.
- **Using up what's left never raises a plan's cost, or changes its days of supply or what it's
  ranked by,** as long as each ward keeps its stand-in and no price is negative. That candidates
  which tie keep their places, and that the split that's shown costs no more, are only tested.
- **Each line of an order is the fewest whole packs** that meet its need, with what's on the shelf.
  Days of supply are rounded down, and are those of the order's scarcest item. Companions that stay
  aren't counted.
- **A companion that stays and is about to run out is listed,** with the whole days that it lasts and
  just the wards whose chains keep it. That's exactly when it isn't reusable, the supplier has none,
  and its shelf lasts fewer days than are ordered for, at the hospital's present use. Putting that
  list into cautions is only tested.
- **In a split, every ward that uses the missing item gets exactly one stand-in, and it's on the
  shortlist.** There are just two different ones. Each ward has the chain that it would have under
  its stand-in alone, and a fixed ward has its own choice whenever that's on the shortlist.
- **No split that keeps your fixed wards ranks above the one that's found,** or is level with it and
  cheaper. None is found only if there's none. The last tie-break, by the catalog, is only tested.
- **A split's order counts no stock twice.** The rules on orders above hold for all its wards
  together, so an item that both halves need has one line, rounded up once.
- **A split counts as better than a candidate just when it would rank above it,** and not in a tie.
- **A split's scarcest item is the one that runs out soonest,** or of several, the first in the
  catalog. The split's heading in the draft names each stand-in with just the wards that get it.

### Where the proofs stop

- They're about the answers that site/src/rules, saved.stet and draft.stet work out, and don't
  promise that an answer is reached. Passing your choices to those files, showing their answers on
  the page, and copying the draft as text are only tested.
- In the draft, just the options' headings and the lines named above are proved. Its other rows,
  such as the order, supply, cost and cautions, are only tested, as is any "Must match" in it.
- Adding up a cost is only tested, and so is the choice among several replacements. The rules on
  what's cheaper or ranks higher take both as given, so another replacement might have done better.
- The proofs take as given which kinds join, which are reusable and which properties are critical.
  Tests hold those tables to their present values.
- They tell items apart by their codes, and wards by their names. Tests of the made-up data check
  that none is shared, and that no ward uses two items of a kind.
- That numbers stay in range is checked at run time, as are the limits on what you type or have saved.

### Only tested

- The choice among several replacements, the pieces ordered, costs, and whether the supplier has
  enough. rules/model.tests compares those, and whole orders, with a plain model under random stock,
  wards and records, with and without using up what's left.
- The proportion in which a split's stand-ins share what's left, against the same model. The note on
  what came off, and the draft's sentence about it, are tested by examples.
- That a full tie between splits goes by the catalog. rules/model.tests compares the split with a
  plain search of every way to give the wards stand-ins, under random choices of fixed wards too.
- That a single stand-in is confirmed just when everything new on the wards fits once it's carried
  out, under random records.
- That the card, the drawing, the sheet and the copied text show a plan's changes, unknown fits and
  dead ends, and no others. views/findings.tests reads them back under six sets of bench checks.
- That the draft has one caution for each misfit that stays, with its items in the catalog's order,
  and that "Worth a bench check" has just the pairs that the finder offers, under random checks.
- That the draft has one caution for each fit that using up what's left would assume, and names the
  checks on those pairs, under random checks.
- That the draft has one caution for each companion that's about to run out, under random checks,
  stock and days.
- That a check's line in the draft names the record that it overrules, under random checks, and that
  the dialog does, for every pair of one family.
- That an option would be the same without the bench checks that its draft leaves out, under random
  checks. For a split, that takes who gets what as given, though such a check may have decided it.
- That a supply or cost isn't given as final while the option's unknown fits or dead ends could
  change it, under random checks.
- That a refused number's message names the limits that its field keeps to, for every such field.
- Saving. saving.tests tries each kind of entry with a tab that's out of date, full storage and
  damaged data, and checks that it's put where a crash can't lose it.
- By examples: lost slots and the other cautions, the draft's other rows, when the split has a card
  or is called better, that its two stand-ins are in the catalog's order, the notice of a choice
  that's off the shortlist, and the rest of what the page draws.

## Where the brief was silent

- The shortlist has three groups: confirmed, some fits unknown, and dead ends. Within each, it's
  ranked by knock-on changes and then days of supply, or the other way round if you choose. An
  unknown fit or a dead end weighs as one change, and a change that several wards share counts once.
- A companion's replacement has to match it on its critical properties, even unticked ones, and on
  every other property that's ticked for that companion. An unrecorded value doesn't match. Wherever
  the companion changes or is a dead end, the finder and the draft name its ticks that aren't
  critical, as in "Must match: Filter".
- Of several replacements, the one with the fewest further dead ends, unknowns and changes is
  chosen, in that order. Next comes the one that would last longest if it took over all of the
  companion's use on top of its own, and then the one with the most pieces. Each replacement is
  chosen by itself, for its own ward, even where another would suit every ward, and in the same way
  under "Longest supply".
- At a dead end, the finder offers each suitable replacement whose fit is unknown. The draft lists
  those pairs once each, under "Worth a bench check".
- There's a caution for each pair that's recorded not to fit, where a ward in the plan uses both
  items and the plan replaces neither there. Only kinds that join the missing item's count, directly
  or through others. The card flags it, as "1 misfit stays", and the draft names the check. It
  changes no group, rank, supply or order, so the first group is "Every new fit is confirmed".
- There's a caution for each companion that stays and is about to run out, whether its fit is
  confirmed, unknown or a dead end. A ward that uses the item outside its chain isn't named. It
  changes no group, rank, supply, order or cost.
- Holders are replaced one for one, since each serves one pole. There's a caution for each pair of
  old and new holders where the new one has fewer slots, with the totals over the wards that make
  that change. Unrecorded slots give none.
- Critical properties start out ticked. You can untick them for the stand-in, and the draft then
  marks any difference.
- A bench check overrules a data sheet until it's removed. The draft names every check that went
  into an option, including those on replacements that were passed over. Where a check says the
  opposite of the catalog, its line and the pair's dialog end with that record's source, as in
  "Overrules: Aldery data sheet". Removing or overwriting a check has no Undo.
- Days of supply count the shelf and the supplier's stock, shared with the wards that already use
  the item. What's left of the missing item never counts toward them. It decides whether there's a
  caution about delivery, and reduces the order only under "Use up what's left first".
- Reusable items are bought once, one for each in service. Too few of them make the supply 0 days.
- An order shows the whole need, with a caution if the supplier has less.
- An option's order and supply count only its known changes. While it has an unknown fit or a dead
  end, the draft says that its cost may grow and its supply may shrink.
- A number is saved when you leave its field, and anything else at once. Every screen has a warning
  while entries can't be saved, or what was saved can't be read.
- The days are a whole number from 1 to 365, and a count is one from 0 to 999,999. Anything else gets
  a message that says so, and the old value stays. An emptied count is 0, and emptied days go back to
  what they were, with no message.

## Splitting by ward

- A split gives each ward that uses the missing item one shortlisted stand-in, and uses exactly two
  different ones. A ward's chain is just what it would be under its stand-in alone. The rules above
  apply across the split's wards, and a change that both stand-ins cause counts once.
- It has one order. For an item that both halves need, the need is added up, the shelf is counted
  once, and only then is it rounded up to packs. The stand-ins are listed before the companions.
- Its days of supply always name the scarcest item, or of equally scarce ones, the first in the
  catalog. "Lasting" names none.
- The split that's shown is the best by the shortlist's own order, and then the cheapest. After that,
  at the first ward where two splits differ, the stand-in that's earlier in the catalog wins.
- Its card is "Better than any single stand-in" only if it's strictly ahead of the shortlist's first
  on group, changes and days, in the chosen order. With fewer than two wards or two candidates,
  there's no card. Its bar is on the same scale as the shortlist's.
- You can fix a ward's stand-in, for each missing item. The split is then the best that keeps every
  fixed ward, however poor, and if none does, there's no split to compare. While a fixed stand-in is
  off the shortlist, its ward isn't fixed, and the opened split says so. The choice holds again when
  the item is back, unless you press "Forget this choice".
- In the draft, the split starts unticked, is the first column, and is always the current one. Its
  heading and approval line say who gets what, in the catalog's order. A property on which its
  stand-ins differ from each other has a line for each. "Bench checks used" covers its own chains
  and misfits. While there's no split, its tick is out of sight, and is kept.

## Using up what's left

- "Use up what's left first" starts unticked, and is saved for each missing item. A reusable item
  doesn't have it.
- While it's ticked, the missing item's shelf comes off the pieces needed of the stand-in, up to what
  the wards that switch to it would use in those days. Then the stand-in's own shelf is counted, and
  the rest is rounded up to packs. The note under the need says how many pieces came off. Companions,
  and wards that already use the stand-in, are still ordered for all the days.
- Costs, and the cautions about the supplier and delivery, follow the smaller order. The tick never
  raises an option's cost, and changes no rank or days of supply on the shortlist.
- While it's ticked and something is left, the draft's opening ends "The orders count on using these
  up first."
- Then there's also a caution for each supply that would join the missing item on the option's wards
  after the switch, and isn't recorded to fit it. It says "isn't known to fit", or for a recorded
  misfit, "doesn't fit". A companion whose new fit is unknown, or that's a dead end, counts as
  staying. "Bench checks used" names any check on the missing item and a supply that would join it,
  passed or failed. None of this changes a group, rank, supply, order or cost.
- In a split, each piece comes off only once. The wards all draw on the one shelf, so the two
  stand-ins share it in proportion to their wards' daily use of the missing item. The one that's
  listed first in the order has its share rounded down, and the other has the rest. Neither has more
  off than its own wards would use.
- Of splits that are level, the one that's shown is the cheapest by the smaller orders. So the tick
  can change who gets what, though not the split's group, changes or days.

## The code

- site/src/rules has the rules, with no vars or views. There, aftermath.stet, demand.stet,
  paths.stet, savings.stet and sharing.stet are only for the proofs.
- rules/splits.stet tries every split. Here that's at most 840, which takes under a tenth of a
  second, but each further ward would double it.
- site/src/data has the catalog, the wards' use and the fit records, as CSV files that are read at
  build time. A ward may use only one item of each kind, which a test checks.
- site/src/desk.stet has the state, draft.stet writes the comparison, and views/ draws the page.

The page uses Stet's look, data_table, combobox, dialog, tabs, toasts, tooltips and icons. It leaves
these parts:

- tree_view, since a chain of changes is a drawing to take in at once, with nothing to fold or select.
- MultiSelect, since the few properties and their values should all stay in sight.
- The menus' select, since a ward's choices are plain names, which the browser's own select shows.
- diff_view, which compares two texts, where the draft compares several items.
- panes, since the two columns scroll with the page and stack on a phone.

The supplies have their own drawings, since general icons wouldn't tell a holder from a clamp.
