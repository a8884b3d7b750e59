// The routes by which finance and the compliance officer review a pending sale. A later review
// replaces an earlier one, and a rejection is final.
import error
import json { Json }
import server/http { Request, Response, SignedIn }
import server/verbs { Verbs }
import ./access
import ./pricing { Price }
import ./sale { Note, Review, Sale, Verdict }
import ./sale_view { SaleView }
import ./state { database, State }

pub fn add_routes(edit router: http.Router<Text>) {
  router.write("POST /sales/:id/finance-review", review_prices)
  router.write("POST /sales/:id/compliance-review", review_claims)
}

// Finance names the prices that it accepts, since a plain yes would also cover whatever lower price
// another sale brings about before this one is approved.
data PriceReview is Json { verdict: Verdict, note: Note = "", floors: Map<Text, Price> = Map() }

fn review_prices(caller: SignedIn<Text>, request: Request, id: Str, sent: PriceReview) -> Response {
  database.write(request, caller, (state, tx) => {
    actor = access.permit(state, tx, :review_prices)
    var sale = state.pending_sale(id)
    error.check(
      sale.terms.covers(sent.floors.keys()),
      "A floor is for a product outside the sale.",
      code: "unknown_product",
    )

    sale.finance_review = Review { stamp: actor.stamp(), verdict: sent.verdict, note: sent.note }
    sale.floors = sent.floors
    sale.reviewed_costs = Map.of(sent.floors.keys(), sku => (copy sku, state.cost_of(sku)))
    save_reviewed(edit state, id, sale, sent.verdict)
  })
}

data ClaimReview is Json { verdict: Verdict, note: Note = "" }

fn review_claims(caller: SignedIn<Text>, request: Request, id: Str, sent: ClaimReview) -> Response {
  database.write(request, caller, (state, tx) => {
    actor = access.permit(state, tx, :review_claims)
    var sale = state.pending_sale(id)
    sale.compliance_review = Review { stamp: actor.stamp(), verdict: sent.verdict, note: sent.note }
    save_reviewed(edit state, id, sale, sent.verdict)
  })
}

fn save_reviewed(edit state: State, id: Str, take sale: Sale, verdict: Verdict) -> Response {
  if verdict is :reject { sale.stage = :rejected }
  state.sales.put(id, sale)
  http.json_of(200, SaleView(id, sale))
}
