# Reviews
The owner has since had gaps 1, 2, 10, 11 and 17 mended, and has settled gap 4 as the service behaves. The others stay as they are.

## 2027-01-08, at 65b26a7
**No bug found.** Day 0 is today, and a coat has sold at 100.00 for 200 days.

### What was tried
All of it ran against the built server, except setting the clock back, which took a scene.
- 100 random histories of 45 approvals, amendments and cancellations, each with a kill, a new day and a freeze. A brute-force model that was written for this review agreed on every decision, obstacle, tag price and saving.
- Odd money, names, dates from 0000 to 9999, cursors, and repeated or unknown fields. Nothing got a 500.
- A stranger, another buyer and the storefront, whose pages gave away none of 60,000 products that weren't on sale yet.
- Repeats with an `Idempotency-Key`, six at once too. Of six approvals at once that left room for one, one went through.
- Refused time zones, a second server on the same data, and data behind a link. A journal that's empty, missing or has a changed bit stops the start. One that's cut in half starts with the half that's left, and only the log says so. That's the store's way.
- 1,000 products under 730 daily sales.

### For the owner to decide
Each of these follows README.md or NOTES.md, and could still hurt someone. The worst is first.
1. **A web shop that reads only `changed=true` can miss a product for good.** Finance adds a hat today, with a price from day -200. It's in the full lists at once, but `changed=true` has it neither today nor on the days after. One whose first price is today is listed only today, when the shop may already have read that final list. Should a new product count as changed on the day after it's added?
2. **In a freeze, a buyer can change what an approved sale advertises.** A coat sold at 90.00 until day -41, and then at 100.00. A 20% markdown for days 1 to 9 shows "was 100.00, save 20%". In a freeze, a 1% markdown for those days with a former price of 90.00 is approved, once compliance accepts it. The tag is still 80.00, but says "was 90.00, save 11%", and `/overrides` is empty. Should that take an override?
3. **Two sales in a row double `longest_days`.** With the limit at 60, markdowns for days 1 to 60 and 61 to 120 are both approved with a former price of 100.00. The tag says "was 100.00" for 120 days on end. Should such sales be measured together?
4. **A corrected name reaches customers only at midnight.** After the coat is renamed, the storefront still reads the old name for today, though the ticket says that the price list shows the new one. This is the open question in NOTES.md.
5. **A slip in a new product's price can't be mended that day.** One that's added at 9.99 in place of 99.90 is on the storefront's list at once. A new price for today gets 409 `starts_too_soon`, and a product can't be removed. The wrong history stays for good.
6. **A clock that's set back reopens a final day.** Just after midnight, the coat's final item is 100.00. The clock goes back two minutes, and finance sets 50.00 for that day, which is then final at 50.00. The owner has accepted that the clock is trusted, but that was before there was a price list.
7. **The administrator can act in any role.** It made itself a director's account, and canceled a frozen sale with an override.
8. **Two sales can each keep the other from being canceled.** Two 10% markdowns stack, each with a former price of 100.00, and finance then raises the regular price to 120.00. Canceling either gets 409 `breaks_approved_claim`, even for a director. It works once their buyer has replaced one with a sale that has no former price.
9. **A very large sale may be impossible to cancel in a freeze.** For a coupon on 1,000 products that overlaps 730 daily sales, the director's cancellation ran out of its 10 seconds and saved nothing. It took 1 second with no freeze, and 5 in a freeze with 365 sales.

## 2027-01-08, at 5e36ac7
**No bug found.** This looked where the review above didn't, and its nine gaps are still open. Day 0 and the coat are as they are there.

### What was tried
All of it ran against the built server.
- A real midnight, with an approval of 1,000 products running across it, and prices, names and a second approval racing it. The storefront got `not_yet`, and then just one version of each item that it read, which a kill didn't change.
- Upgrades from the builds at d83afd9 and 95c98f2, with five random histories each, in a freeze. Everything read back the same, but for the order of the ids in a day's `sales` once, and further writes worked. Going back is refused, and harms nothing.
- 30 kills and SIGTERMs, while six callers proposed, approved and canceled 1,393 sales, and retried with an `Idempotency-Key`. No sale or override was lost or doubled, and the pages had each once.
- A journal that can't grow, full memory, and a log that can't be written. No saved product was lost when the journal filled, and the price list went on answering in all three. It answered within 6 ms during a long approval.
- Ten years of daily prices, 200 sales with 1,000 former prices and floors each, 5,500 freezes, and 2,300 discount orders. The slowest request took 4 seconds.
- Misspelled fields, odd queries and paths, odd passwords, a buyer who has left, a second administrator, and README.md's example.

### For the owner to decide
README.md and NOTES.md allow each of these, and each could still hurt someone. The worst is first.

10. **An administrator can never be removed.** A start with a new `ADMIN_NAME` adds a second one, and the first still logs in and makes directors. `DELETE /staff/:id` on the first gets 403 `outranked`, from either of them, and `/staff` lists neither. So whoever steals that account and changes its password keeps it. Should a new administrator replace the old one?
11. **A director's override can wipe finance's planned prices, and the record doesn't show it.** Finance plans 130.00 from day 30, and 140.00 from day 60. A director freezes today alone, and sends 11.00 from day 200 with a reason. Both of finance's prices are gone. `/overrides` has the reason and the SKU, but no price from before or after. Should it keep both lists, as it does for freezes?
12. **Nobody can amend the sale of a buyer who has left.** Once the account is disabled, another buyer gets 403 `not_your_sale`, and a director gets 403 `wrong_role`. The account can't be enabled again, and a forgotten password can't be reset. A director can usually still cancel the sale, but the two sales of gap 8 can then be neither canceled nor replaced. Should a director be able to hand a sale to another buyer?
13. **A start that fails still keeps its time zone.** A shop in Etc/GMT+12 is started in Pacific/Kiritimati by mistake, and exits because its port is in use. It served no request, but the right zone is now refused, as long as its date is the earlier one. Should the zone be kept only once the service is listening?
14. **Compliance can lower the rule for one sale, and put it back.** It sets `days_required` to 1, a "was 100.00" with two days at that price is approved, and it sets 28 again. `/policy` and `/overrides` have no record of that, and only the sale's check shows `days_required` 1. Should changes of the rule be kept?
15. **A sale that compliance never saw can enlarge an advertised saving.** Compliance accepts 10% off with "was 100.00". A 70% markdown for the same days, with no former price, needs no review. The tag then says "was 100.00, save 70%", and its `saving` names the 10% sale. The figures are true. Should compliance see that sale too?
16. **Data from the first version can still take a discount twice.** At d83afd9, a running 20% sale was amended twice, the second time to 30% from day 5, and all three stack. That version left the original running, and an upgrade doesn't mend it or warn. Day 6's tag has both steps, and is 56.00 in place of 70.00. Data from 95c98f2 is right. If that first version was ever in use, look for such sales.
17. **Finance's consent outlasts the cost that it was given for.** Finance accepts 50.00 for a pending sale at a cost of 60.00, and then raises the cost to 95.00. That reply's `below_cost` is empty, and the sale is then approved with no new review, at a loss of 45.00 in place of 10.00. Should a new cost ask for a new review?
