# Sale Price Approval

This HTTP service keeps a web shop's sales honest. A buyer proposes a markdown or a coupon for a group of products. The service checks that any advertised former price, as in "was 99.99", was really charged for long enough, and it finds the lowest price that overlapping offers allow. Finance reviews prices below cost, and a compliance officer reviews the savings claims. Once nothing stands in the way, the sale can be approved, and the web shop reads its price tags from the service. During the holiday freeze, only a director can alter an approved sale.

SPEC.md is the owner's brief, and NOTES.md lists the rules that must always hold and some finer ones.

## Running it

    stet build
    ADMIN_NAME=admin ADMIN_PASSWORD='a long password' tmp/main

The service listens on `HOST` and `PORT` (127.0.0.1:8080), and keeps its data in the folder `DATA` (data). Days begin at midnight in `SHOP_TIME_ZONE`, such as America/New_York (UTC by default).

## From a proposal to a price tag
Start the service as above, with no data yet, and paste this into another shell. It needs curl and Python.

```sh
call() { curl -s -X "$2" "127.0.0.1:8080$3" -H "Authorization: Bearer $1" ${4:+--json} ${4:+"$4"}; echo; }
field() { python3 -c "import json, sys; print(json.load(sys.stdin)['$1'])"; }
log_in() { curl -s 127.0.0.1:8080/login --json '{"name":"'$1'","password":"a long password"}' | field token; }

# The administrator makes an account for each role.
admin=$(log_in admin)
for role in buyer finance compliance; do
  call $admin POST /staff '{"name":"'$role'","password":"a long password","role":"'$role'"}'
done
buyer=$(log_in buyer) finance=$(log_in finance) compliance=$(log_in compliance)

# Finance adds a coat with its price history, and a buyer proposes half price for next November.
year=$(($(date +%Y) + 1))
call $finance POST /products '{"sku":"coat","name":"Wool coat","cost":60,
  "regular_prices":[{"from":"2026-01-01","value":99.99}]}'
call $buyer PUT /groups/coats '{"skus":["coat"]}'
id=$(call $buyer POST /sales '{"name":"Half price","group":"coats","kind":"markdown",
  "discount":{"percent_off":50},"from":"'$year'-11-27","through":"'$year'-11-30",
  "former_prices":{"coat":99.99}}' | field id)

# The sale claims a saving and goes below cost, so it needs both reviews.
call $buyer GET /sales/$id/check    # "obstacles":["needs_compliance","needs_finance"]
call $finance POST /sales/$id/finance-review '{"verdict":"accept","floors":{"coat":49.99}}'
call $compliance POST /sales/$id/compliance-review '{"verdict":"accept"}'
call $buyer POST /sales/$id/approve '{}'    # "status":"approved"

call $buyer GET "/price-list/coat?on=$year-11-27"
```

The last reply is the coat's price tag:

```json
{"on":"…-11-27","final":false,"sku":"coat","name":"Wool coat","regular_price":99.99,
 "shelf":{"price":49.99,
  "steps":[{"sale":"…","kind":"markdown","discount":{"percent_off":50.00},"price":49.99}],
  "saving":{"was":99.99,"amount":50.00,"percent":50,"sale":"…"}}}
```

## Routes
A `?` marks an optional field. A range of dates includes both ends, and money has two decimal places.

| Route | Who | Body |
|-|-|-|
| `POST /login`, `POST /logout` | anyone | `name`, `password`, to log in |
| `PUT /me/password` | anyone | `password`, `new_password` |
| `POST /staff` | administrator | `name`, `password`, `role`: buyer, finance, compliance, director or storefront |
| `DELETE /staff/:id` | administrator | |
| `POST /products` | finance | `sku`, `name`, `cost`, `regular_prices`: a list of `{from, value}`, with its history |
| `PUT /products/:sku/name` | finance | `name`, of 1 to 200 characters. The reply is the product |
| `PUT /products/:sku/cost` | finance | `cost` |
| `PUT /products/:sku/prices` | finance, or a director's override | `regular_prices`, which replace all those after today, `override?` |
| `PUT /groups/:name` | buyer | `skus`, up to 1,000 |
| `POST /sales` | buyer | `name`, `group`, `kind`: markdown or coupon, `discount`: `{percent_off}` or `{amount_off}`, `from`, `through`, `stacks?`, `former_prices?` by SKU, `replaces?`: the id of an approved sale to amend |
| `POST /sales/:id/finance-review` | finance | `verdict`: accept or reject, `note?`, `floors?`: the lowest price accepted, by SKU. The check's `below_cost` can be sent as it is |
| `POST /sales/:id/compliance-review` | compliance | `verdict`, `note?` |
| `POST /sales/:id/approve`, `/cancel` | its buyer, or a director | `override?`: a director's reason, in a freeze |
| `POST /sales/:id/withdraw` | its buyer, or a director | |
| `PUT /policy/former-prices` | compliance | `days_required`, `lookback_days`, `coupon_days_count`, `longest_days?`: from 1 to 366, and 60 at first. If it's left out, it stays as it is |
| `PUT /policy/discount-orders` | director | `discount_orders`: a list of `{from, value}`, which replace all those after today. A value has markdown_percent, markdown_amount, coupon_percent and coupon_amount, in any order |
| `PUT /policy/freezes` | director | `freezes`: a list of `{from, through}`, `override?` |

The reads are `/staff`, `/policy`, `/products`, `/products/:sku`, `/products/:sku/calendar?from=&through=`, `/groups`, `/groups/:name`, `/sales?status=`, `/sales/:id`, `/sales/:id/check`, `/overrides`, `/price-list?on=&changed=`, `/price-list/:sku?on=` and `/healthz`. The lists of products, groups, sales, overrides and prices take `limit`, and the last page's `next` as `cursor`. A write can be retried safely with an `Idempotency-Key` header.

## Accounts
The administrator makes every account, and gives it one role for good. Staff may read everything. The web shop uses a `storefront` account, which may only read the price list for today and earlier days, log out and change its password. A later day gets 403 `not_yet`, and any other route that needs signing in gets 403.

A login lasts 30 days, however much it's used, and its token then gets 401. That goes for the storefront too, so the web shop has to be able to log in again.

A disabled account can't be enabled again, and a forgotten password can't be reset.

To replace the administrator, as after a stolen or lost password, restart with an `ADMIN_NAME` that no account has ever had, and a new `ADMIN_PASSWORD`. That start disables every earlier administrator for good, and ends their sessions. The accounts that they made stay, so look through `/staff`, and disable any that you don't trust. A start changes no account if the name is left out or was used before, or if the password is refused or the account can't be saved. It still serves, so log in as the new administrator to be sure.

## Products and regular prices
Finance keeps each product's name, cost and regular prices. Past prices can be given only when a product is added, and every later change of a price starts tomorrow at the earliest.

So check a new product's prices before you send them. One that's added at 9.99 in place of 99.90 is on the storefront's list at once. A new price for today gets 409 `starts_too_soon`, a product can't be removed, and the wrong history stays for good.

Finance's own change of a cost or a regular price may put an approved sale below cost. The reply lists those days in `below_cost`.

## Sales
A proposal has no effect on prices until it's approved. Offers that stack can all be used together, in the shop's discount order, and one that doesn't stack is used alone. A sale's terms can't be edited, so its buyer amends it by proposing another that `replaces` it.

A sale's check shows each product's lowest price and its days at the former price, and lists the `obstacles`: `starts_too_soon`, `no_regular_price`, `unsupported_claim`, `claim_too_long`, `breaks_approved_claim`, `needs_compliance`, `needs_finance` and `needs_override`. An approval that's refused gets 409, with the first of those as its `error`, and the whole check.

Nobody can amend the sale of a buyer whose account is disabled. Another buyer gets 403 `not_your_sale`, and a director gets 403 `wrong_role`, though a director can usually still cancel it.

### Former prices
A sale makes a savings claim by giving a price in `former_prices`, and it then needs compliance's review. That price has to have been charged on 28 of the 90 days before the sale, and the sale has to be cheaper than it on each of its days. The compliance officer can change both numbers.

A sale with any former price has `claim_too_long` if it lasts more than `longest_days`, counting both ends. No review or override lifts that. Each sale or amendment is measured alone, by the rule in force at its approval, and one that's already approved stays valid and protected.

A change that would make an approved claim untrue gets 409 `breaks_approved_claim`, even from a director. So two sales can each keep the other from being canceled. That happens if two 10% markdowns stack, each with a former price of 100.00, and finance then raises the regular price to 120.00. Their buyer has to replace one with a sale that has no former price first. If that buyer has left, the two can be neither canceled nor replaced.

A sale that compliance never saw can enlarge an advertised saving. If compliance accepts 10% off with "was 100.00", a 70% markdown for the same days with no former price needs no review by compliance. The tag then says "was 100.00, save 70%", which is true, and its `saving` names the 10% sale.

### Prices below cost
A sale needs finance's review if, on any of its days, a product's lowest price with all other approved offers is below its cost. Finance accepts that by giving a floor, which is the lowest price that it allows for the product.

A floor counts only while its product's cost is no higher than it was at finance's latest review of the sale. Otherwise a price below cost has `needs_finance` again, until finance gives the floor anew or the cost comes back down.

### Large sales
A write may use 10 seconds of CPU, and other writes wait for it. Past that it gets 422 `over_cpu`, and saves nothing. A sale of 1,000 products takes a second or two if it overlaps 100 others on all of them, and can reach the limit if it overlaps 365.

## The freeze and its overrides
A director sets the freezes, and overrides one by sending a reason as `override`. `/overrides` lists each override that was needed.

While today is frozen, a change needs a director's `override` if it stops an approved sale, or changes a price or the `was` on one of that sale's tags. Those sales are the check's `frozen_sales`, and the override's `altered_sales`.

An entry in `/overrides` whose subject is `{"set_prices":"SKU"}` also has `"regular_prices":{"before":[…],"after":[…]}`. Each list has the product's `{from, value}` that start after the day of the override, in date order, so finance can send the ones that are still to come to put them back.

While today is frozen, a change of the freezes that frees today or a later day needs an `override`, or else gets 409 `needs_override`. `/overrides` then shows it with no `altered_sales`, and the subject `{"set_freezes":{"before":[…],"after":[…]}}`. Any other change of the freezes needs no reason and leaves no entry.

## The price list
`/price-list` has an item for each product with a regular price on the day `on`, or today if that's left out, in SKU order. A page has `on`, `final`, `items` and `next`, and `final` is true for today and earlier days. Send the first page's `on` with the rest, in case midnight passes. `/price-list/:sku` gives one item, as in the example above, or 404.

- `shelf` is the tag with markdowns only. `with_coupons` is a second tag, which is there only if coupons make the price lower.
- `steps` are all of the day's offers that stack, in the order applied, or one that doesn't. On a tie, one that doesn't stack wins. Any other tie goes by the order of proposal. A step that takes nothing off is left out.
- `saving` is all that the shop may advertise. `was` is the lowest former price of the approved sales that run that day, whichever offer makes the price, and for `shelf` only a markdown's. `percent` is rounded down. With no former price, there's no `saving`.

`changed=true` keeps only the items that are new or differ in any way from the day before, and those of products that were added the day before. So a web shop can read one day's full list, and then just each later day's changes. It then lacks only the products that were added that same day. A page of changes may be short or empty, so read on until `next` is null.

A new name, which the catalog shows at once, is in the price list from tomorrow, and `changed=true` lists the product that day. Final items keep the old name.

A write that began before midnight may still be changing the new day's prices. So the first requests for the price list on each day, or after a start, wait for the writes that are under way. For that reason its routes are declared as writes, though they save nothing: each request has an audit line in the log, and HEAD gets 405.

## The time zone
The zone is kept with the data. The service won't start if the date is at that moment earlier in the given zone than in the kept one, or if the setting is left out and the kept zone isn't UTC. It exits with an error that names the kept zone, and changes nothing. Any other zone is accepted and kept. The machine's clock is trusted.

A start keeps its zone even if it then fails, as when its port is in use. If that zone was a mistake, the right one is refused for as long as its date is the earlier of the two.

## Data from earlier versions
The service opens the data of every earlier version. Back it up before you upgrade, since an earlier version may refuse it afterward. The first start after an upgrade needs room on the disk.

- Data with no time zone takes that of its next start, so give the right one then.
- A floor that was saved without its product's cost doesn't count, so finance has to give it again for a pending sale.
- An override of regular prices that was saved without those prices has no `regular_prices` field.
- The first version, at commit d83afd9, could leave a sale running beside its amendment, if it was amended twice and the second amendment started sooner. If both stack, a tag then takes both discounts, as in 56.00 in place of 70.00. An upgrade neither mends that nor warns of it, so look for such sales if that version was ever in use.

## What's proved, and what isn't
`stet prove` checks the proofs, which cover every input. `stet test --scripts` runs the tests, which cover only the cases that they try.

### Prices: proved
- On any day, a product's calendar has the prices that follow from its stored regular price, the discount order in force, and just the approved sales that run that day.
- The lowest price is exact to the cent, with offers applied in the shop's discount order, and the larger first within a step. A customer can get it, and no allowed mix of the day's offers comes to less. It's never negative or above the regular price. All of that holds for the shelf price too, which counts only markdowns.

### Price tags: proved
These are proved of the item that's worked out for a product and a day. src/tag_laws.stet states them.
- A product has an item on every day that it has a regular price, and on no other. The item has that day's name and the calendar's prices. It has `with_coupons` exactly when coupons make the price lower.
- A tag's steps are offers of approved sales that run for that product on that day, with no coupon on the shelf. They're an allowed mix, in the shop's order, with no sale twice. Each takes something off, and they come to the tag's price to the cent.
- A tag's `was` is the lowest former price that the day's approved sales give for that product, and on the shelf only markdowns count. There's a `saving` exactly when there's such a price. Its `amount` is exact, and its `percent` is rounded down. That the amount is above zero is checked on every call.
- No saved write changes an item for today or an earlier day. A write that runs past midnight still counts as the old day's. That the price list waits for it, before calling the new day final, is only tested.
- Renaming a product gives it that name from tomorrow on, and leaves its names for today and earlier days alone. That the route passes on the name that was sent, and the right day, is only tested.
- Renaming a product changes nothing but the name in any item, on any day.

### Approvals: checked on every write, by checks that are proved
A write that fails a check isn't saved, whichever route made it. These are proved of any write that passes, for every product, sale and day. src/promises.stet states them, and src/rules.stet lists the checks.
- A former price is approved only with the required days at that price, under the rule then in force, and with a price below it on every day of the sale. Days that are still to come count, as they're planned.
- A sale with a former price is approved for no more days than the rule then in force allows. Each sale is measured alone, so two in a row can advertise that price for longer.
- No later write makes an approved claim untrue. A claim that's reported as broken really would be.
- A sale with a former price is approved only if compliance has accepted it.
- A sale that's below cost on any day is approved only if finance has accepted a price that low, when the product's cost was at least as high as it is at the approval. After the approval, finance's own change of a cost or a regular price can still put it below cost.
- A regular price is set only by finance, or in a freeze by a director, who adds an override that names the product, and has its prices for later days from before and after. A director can't cut a regular price so that a day's lowest price is below cost.
- In a freeze, only a director can change an approved sale, or a price or the `was` on either tag of one of its products, on one of its days. Adding or removing a `was` counts. That adds an override, which names the director and the sale. A tag's `steps`, and the `sale` that its saving names, aren't frozen.
- In a freeze, only a director can free today or a later frozen day. That adds an override, which names the director and has the freezes from before and after.
- An override is never changed or removed.
- A write that renames a product changes no cost, regular price, sale or policy.
- Once a product is added, its prices for today and earlier days don't change, and nor does its name in those days' price lists.
- A sale's terms never change. An approved sale can only lose days that are still to come, and if it stacks, its days keep their discount order.

### Roles: proved for every route, and checked on every write too
- Only the administrator gives an account its role, which then never changes.
- Only finance adds a product, changes a name or a cost, or writes finance's review. Only compliance writes its own review or changes the rule for former prices. Only a director changes the discount order or a freeze.
- Only a sale's buyer or a director approves, withdraws or stops it, and only a reviewer rejects it.

### Where the proofs stop
- They trust the store to keep its tables and indexes right, and to drop a write that fails a check. They trust sign-in to say who is calling. They say nothing of a request that panics or runs out of time.
- They're about accounts, not people. The administrator can make an account in any role and use it, and so has to be trusted.
- They show that each write keeps the rules. They don't check data that an earlier version of the service saved.
- The machine's clock is trusted. If it's set back past midnight, the day that had begun can be changed again, though its price list was final.
- A new product's prices for today and earlier days are taken on trust. It joins those days' price lists, though they're final.
- A savings claim is a price in `former_prices`. A sale's name is a label for staff, and nothing checks it.

### Checked on every write, and tested, with no proof
- A sale advertises former prices only for its own products. The proofs above are about those.
- When an amendment is approved, every earlier version of the sale ends before it begins.
- A sale's link to its amendment is never lost, and moves only to a later version that's being approved.
- A new time zone is kept only if its date is no earlier than the last one's. That the service then runs in the kept zone, or else doesn't start, is only tested.
- A rejection or a withdrawal is final, and so are an approved sale's reviews.
- An override has the right time.
- A product keeps the day on which it was added.

### Only tested
- A fair request is accepted, a refusal gives the right reasons, and a route saves what was sent and shows what was worked out. Generated histories compare the server with a brute-force model, over two products, with overrides and with changes of name, cost, discount order and rule. They compare each decision, its obstacles, the sales that it names, the record of overrides, how each sale ended, the calendars and the price lists.
- An override names no sale that it didn't alter.
- A new administrator shuts out the earlier ones and nobody else, and a login ends after 30 days.
- A web shop that follows `changed=true` has every item right, but for products added that day.
- A storefront account is kept to the price list, and to days that have begun.
- Lists come in order, a page at a time, and a tag's ties go by the order of proposal.
- Only a buyer proposes a sale or keeps a group.
- Data that earlier versions saved opens, and reads as it did.
- The service copes with time zones, simultaneous requests, crashes, and a sale of 1,000 products on top of a year of weekly sales.
