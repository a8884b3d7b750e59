// A web shop keeps its own copy of the price list, while the staff add products and change prices.
import server/scenarios { TestClient, day, start, wait }
import ./scenes {
  Shop, date, hire, hire_everyone, markdown, new_prices, new_product, sold_since, with_server,
}

with scenarios

type Sku = coat | hat | scarf | sock
type Offset = Int where -2 <= it <= 2
type Lead = Int where 1 <= it <= 3

// Days count from today.
type Chore =
  | add(Sku, first_price: Offset)
  | reprice(Sku, Lead)
  | rename(Sku)
  | sell(Sku, Lead)
  | restart

// The web shop reads once a day, between these.
data Workday { early: [Chore; 2], late: [Chore; 2] }

// `added_on` has the day on which each product was added.
data Staff { shop: Shop, today: Int = 0, added_on: Map<Text, Int> = Map() }

// A chore for a product that isn't there yet, or has no price yet, is refused.
fn Staff.carry_out(edit self, chore: Chore) {
  match chore {
    :add(sku, offset) => {
      reply =
        @shop.finance.post("/products", new_product(sku.name, sold_since(date(@today + offset))))
      expect reply.status() == if @added_on.has(sku.name) { 409 } else { 201 }
      _ = @added_on.get_or_insert(sku.name, @today)
    }
    :reprice(sku, lead) => _ =
      @shop.finance.put("/products/{sku}/prices", new_prices([(date(@today + lead), "9{@today}")]))
    :rename(sku) => _ = @shop.rename(sku.name, "Name {@today}")
    :sell(sku, lead) => {
      if not @added_on.has(sku.name) { return }
      expect @shop.buyer.put("/groups/coats", "\{\"skus\":[\"{sku}\"]}").status() == 204
      _ = @shop.approve(@shop.propose(markdown("20%", @today + lead, @today + lead + 1)))
    }
    :restart => start([])
  }
}

// Returns today's items, as JSON by SKU.
fn read_items(web: TestClient, changed: Bool) -> Map<Text, Text> {
  page = web.get("/price-list?changed={changed}")
  places = List.filled_by(page.int_at("items.size"), at => "items.{at}")
  Map.of(places, place => (page.text_at("{place}.sku"), page.json_at(place)))
}

test "one full list and then each day's changes give every item, but for those added that day" (
  workdays: [Workday; 6],
) {
  with_server(() => {
    web = hire("web", "storefront")
    var staff = Staff { shop: hire_everyone() }, kept = Map<Text, Text>()
    for today, workday in workdays {
      staff.today = today
      for chore in workday.early { staff.carry_out(chore) }
      for sku, item in read_items(web, changed: today > 0) {
        // Nothing is sent again for no reason.
        expect kept.get(sku) != item or staff.added_on[sku] == today - 1
        kept[sku] = item
      }

      for chore in workday.late { staff.carry_out(chore) }
      items = read_items(web, changed: false)
      for sku, added_on in staff.added_on {
        if added_on < today { expect kept.get(sku) == items.get(sku) }
      }

      wait(day)
    }
  })
}
