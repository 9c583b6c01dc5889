// Lemmas for the claims in query.stet.
part of query

pub proof fn ends_on_shelf(plan: Plan) {
  require plan.is_sound()
  claim every term in plan.query.terms() {
    every position in plan.positions(term) { position < plan.shelf.word_count }
  }

  prove every term in plan.query.terms() {
    every position in plan.positions(term) { position < plan.shelf.word_count }
  } by {
    postings.stays_on_shelf(plan.lists[term], plan.shelf.word_count)
  }
}
