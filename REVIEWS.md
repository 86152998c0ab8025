# Reviews

## 2027-01-08, at b2745ae

**No bug was found.**

### What was tried

- **The figures,** in the built page in Chromium, against a separate model. That covered 280 random choices of period, filters and adoptions in seven bills, half of them aimed at an outage. The balance, tiles, flow, table, trace, CSV, reasons and copied answer all added up to the cent. In the 70 where the model rounded as the page does, every share was the same, and the four subtotals were within two cents. Without that rounding, a team's total was at most 49 cents from the exact figure.
- **All 9,999 bills** and their estimates, in a native build. None panics, and in each just Forgotten disks and Nameless servers can be adopted.
- **Adopting** twice, for another team, with a day picked, and under a filter or search that the charge then leaves. Also Back and Forward with the trace open, a double click on Undo, and going to another bill and back.
- **Addresses** with repeated, malformed or thousands of adoptions, and bills and periods out of range.
- **240 random steps,** at 1440 and 390 pixels. After each, the figures matched a fresh load of the address, and the page didn't scroll sideways.
- **A circle that barely leaks,** which the run-time check can't judge. With 1 and 3 units to teams in 10^15, it was rightly split 1 to 3.

### For the owner to decide

README.md describes each of these, so none counts as a bug.

1. **A team's daily figures are estimates during an outage, and aren't marked so.** At `/?payer=search&period=week-23&outlet=kubernetes&kind=inherited`, Search pays $873.43 for the week, or $124.78 a day. Its reason "Inherited from Kubernetes" reads "$307.40 → $305.27 a day". That line names the unmetered days, but only "Meter outages" is marked as an estimate, so a lead could quote $305.27 as what she paid.
2. **Clicking "Unused prepaid" hides the idle cost that no team pays.** In bill 1's May, the tile says "Another $2,331.05 is idle and unassigned". Once it's clicked, that note goes, and Database plan reads "$0.00 idle", though $1,290.28 of it was. Someone who's looking for waste would miss that plan.
3. **VPN gateways can't be adopted** ($3,706.07 in bill 1's May), though no team pays it. This is README.md's open question. Refusing it is what SPEC.md asks for.
4. **A trace can't be checked all the way by hand.** Reserved compute on May 11 in bill 1 shows "$131.55 × 1,284 of the teams’ 15,400 build minutes", but not the hours that Build farm drew, from which the $131.55 comes.
