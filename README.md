# Substitutes for the Storeroom

A web page that shortlists stand-ins for a hospital supply that has run out, and shows which
companion supplies would have to change with each one. New tubing may need a new holder, and that
holder a new clamp. The hospital, its catalog and its records are all made up.

It's written in Stet, whose pages are experimental, and has been tried only in Chromium. It has no
server. What you enter stays in your browser.

    stet run --watch                 # serves the page, with Node 22.15 or later
    stet prove --thorough
    stet test --thorough --scripts   # some tests need Chromium
    stet release                     # writes the site to site/dist

## Using it

1. In **Finder**, pick the missing item and tick the properties that must match. You can recount
   its shelf, and say how many days to order for.
2. Open a candidate to see the chain of changes on each ward, and what to order.
3. Where a fit is unknown, try the two items together and **Record** the bench check. The ranking
   follows at once. To see it, record that Norwick Infusa's two unknown pairs fit.
4. In **Comparison**, choose the options and add a note. Print the draft or copy it for clinical
   staff, who sign it off outside the page.

**Fit records** shows every pair and its source. **Catalog** lists every item, and has Start over.

## The rules, and what's proved

These are proved for any catalog, wards and records, of the functions in site/src/rules. The
proofs cover calls that return.

- **An unrecorded fit is unknown, and never assumed.** A pair is unknown exactly when it has no
  record. A plan says that a companion fits, or has to change, only if a record says so, and it
  proposes only a replacement that's recorded to fit.
- **No companion is skipped.** On every ward that uses the missing item, each supply that joins the
  stand-in is checked, and so is each further one that joins a replacement. Which kinds join is a
  table that the proofs take as given.
- **A candidate that differs on a required property is never shortlisted,** and nor is one for which
  that property isn't recorded. Every other item of the kind is, unless there's none to be had.
- **A companion's replacement matches it on the critical properties,** such as latex and bore.
- **A candidate with an unknown fit or a dead end never outranks one with neither.** A dead end is
  a companion that doesn't fit, and has no suitable replacement that's known to.
- **Pieces, boxes and cases convert exactly,** in both directions.
- **Each line of an order is the fewest whole packs** that meet its need, with what's on the shelf.
  Days of supply are rounded down, and are those of the order's scarcest item. Adding up the wards'
  needs into those lines is only tested.

These are only tested: the ranking by changes and days, the counts of changes, the choice among
several replacements, which of two records stands, costs, cautions, the draft, saving, and all that
the page draws. A test also carries out plans under random records, and checks that a plan is
confirmed just when everything new on the wards then fits.

## Where the brief was silent

- The shortlist has three groups: confirmed, some fits unknown, and dead ends. Within each, it's
  ranked by knock-on changes and then days of supply, or the other way round if you choose. An
  unknown fit or a dead end weighs as one change, and a change that several wards share counts once.
- Of several replacements, the one with the fewest further dead ends, unknowns and changes is
  chosen, in that order, and then the best stocked. Each ward is planned by itself.
- Critical properties start out ticked. You can untick them for the stand-in, and the draft then
  marks any difference.
- A bench check overrules a data sheet until it's removed. The draft names the checks on the
  companions and replacements in each option.
- Days of supply count the shelf and the supplier's stock, shared with the wards that already use
  the item. What's left of the missing item doesn't reduce the order. It only decides whether
  there's a caution about delivery.
- Reusable items are bought once, one for each in service. Too few of them make the supply 0 days.
- An order shows the whole need, with a caution if the supplier has less.

## The code

- site/src/rules has the rules, with no vars or views.
- site/src/data has the catalog, the wards' use and the fit records, as CSV files that are read at
  build time. A ward may use only one item of each kind, which a test checks.
- site/src/desk.stet has the state, draft.stet writes the comparison, and views/ draws the page.

The page uses Stet's look, data_table, combobox, dialog, tabs, toasts, tooltips and icons. It leaves
these parts:

- tree_view, since a chain of changes is a drawing to take in at once, with nothing to fold or select.
- MultiSelect, since the few properties and their values should all stay in sight.
- diff_view, which compares two texts, where the draft compares several items.
- panes, since the two columns scroll with the page and stack on a phone.

The supplies have their own drawings, since general icons wouldn't tell a holder from a clamp.
