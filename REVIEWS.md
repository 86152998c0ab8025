# Reviews

## 2027-01-08, at b2745ae

**No bug was found.**

### What was tried

- **The figures,** in the built page in Chromium, against a separate model. That covered 280 random choices of period, filters and adoptions in seven bills, half of them aimed at an outage. The balance, tiles, flow, table, trace, CSV, reasons and copied answer all added up to the cent. In the 70 where the model rounded as the page does, every share was the same, and the four subtotals were within two cents. Without that rounding, a team's total was at most 49 cents from the exact figure.
- **All 9,999 bills** and their estimates, in a native build. None panics, and in each just Forgotten disks and Nameless servers can be adopted.
- **Adopting** twice, for another team, with a day picked, and under a filter or search that the charge then leaves. Also Back and Forward with the trace open, a double click on Undo, and going to another bill and back.
- **Addresses** with repeated, malformed or thousands of adoptions, and bills and periods out of range.
- **240 random steps,** at 1440 and 390 pixels. After each, the figures matched a fresh load of the address, and the page didn't scroll sideways.
- **A circle that barely leaks,** which the run-time check can't judge. With 1 and 3 units to teams in 10^15, it was rightly split 1 to 3.

### For the owner to decide

README.md describes each of these, so none counts as a bug.

1. **A team's daily figures are estimates during an outage, and aren't marked so.** At `/?payer=search&period=week-23&outlet=kubernetes&kind=inherited`, Search pays $873.43 for the week, or $124.78 a day. Its reason "Inherited from Kubernetes" reads "$307.40 → $305.27 a day". That line names the unmetered days, but only "Meter outages" is marked as an estimate, so a lead could quote $305.27 as what she paid.
2. **Clicking "Unused prepaid" hides the idle cost that no team pays.** In bill 1's May, the tile says "Another $2,331.05 is idle and unassigned". Once it's clicked, that note goes, and Database plan reads "$0.00 idle", though $1,290.28 of it was. Someone who's looking for waste would miss that plan.
3. **VPN gateways can't be adopted** ($3,706.07 in bill 1's May), though no team pays it. This is README.md's open question. Refusing it is what SPEC.md asks for.
4. **A trace can't be checked all the way by hand.** Reserved compute on May 11 in bill 1 shows "$131.55 × 1,284 of the teams’ 15,400 build minutes", but not the hours that Build farm drew, from which the $131.55 comes.

## 2027-01-08, a second review, at e40ffde

**No bug was found.** The first review checked the totals, so this one checked the words and pictures around them, and other ways of using the built page in Chromium.

### What was tried

- **Whether the page's own arithmetic holds,** in 949 random views, nearly all of different bills, with filters and adoptions. That covered the growth percentages, "Biggest reason", daily rates, own use and price against the units and prices beside them, the weeks' bars against their axis, the ribbons against their stops, and the plans. All agreed, and every "Meter outages" had a note that named an outage.
- **Traces, a day at a time:** 10,312 days and about 50,000 lines of working. Each line gave its share, to within its rounding, and matched the readings below it. The days added up to the period, and unmetered days were those that "Charged to no team" names.
- **The tables.** Scrolling reaches all 58 routes of Reserved compute at five sizes from 320 to 1440 pixels, and they add up. Also each sort of the charges, 15 searches, and downloading twice under a search that finds nothing.
- **Keyboard, touch and mouse:** Tab through the whole page, the focus after a button goes, taps at 390 pixels, whether each label in the flow can be clicked at four widths, and tooltips and the scroll position after Back.
- **Copying** with permission refused, which the page reports, and with no clipboard API, which still copies.
- **150 new bills in a row** (about a third of a second each), 261 quick clicks on one filter, the step past bill 9,999, two far-apart time zones, dark mode, high contrast and printing.

### For the owner to decide

No rule forbids these, so none counts as a bug. The first review's four are still open.

1. **The outage note can name an outage that had no effect.** In bill 1's May, click Legacy VPN under "Charged to no team". The reasons, and the copied answer, say "Kubernetes was unmetered for 5 days in May. Costs that reach an unmetered platform go to no team…". That's true, but the only charge showing is VPN gateways, which never reaches Kubernetes. A reader could blame the outage for its $136.73 rise.
2. **The bars vanish in high contrast and in print.** With forced colors on, `/?payer=discovery` has an empty "Week by week" and no colors in the flow's legend, and Discovery's row under "Teams" is white on pale gray. Printing with the default settings also loses the bars, and cuts off the teams' names in the flow.
3. **An amount is found only as it's drawn.** In bill 1's May, searching for `$35,671.24` finds Reserved compute, but `35671.24` finds nothing.
4. **"Clear filters" in an empty search clears only the search.** At `/?payer=mobile`, search for "Model training". The table says "Try other words, or fewer filters", but its button leaves Mobile chosen, so that charge stays hidden.
