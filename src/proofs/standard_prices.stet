// The proof that a change goes by standard prices. Nothing calls this code.
part of ledger

// Whether two ledgers are the same but for their concessions. Their minimum fees may differ too,
// since new work and its discount don't depend on those.
spec fn are_same_but_for_concessions(a: Ledger, b: Ledger) -> Bool {
  a.terms == b.terms and a.bid == b.bid and have_same_standard_prices(a.lines, b.lines)
}

// A concession is never carried over. Whatever was conceded before, a change has the same new work
// and discount, and leaves the same standard prices.
pub fn change_ignores_concessions(
  take a: Ledger,
  take b: Ledger,
  new_scope: [Bool],
) -> ProofOnly<Bool> {
  proved require are_same_but_for_concessions(a, b), new_scope.size == a.lines.size
  claim result

  proof discounts_go_by_standard_prices(a.lines, b.lines, new_scope, a.terms.discount_covers, a.bid)
  proof quotes_ignore_concessions(a.lines, b.lines, new_scope)
  (first, second) = (a.rescope(new_scope), b.rescope(new_scope))
  prove every i, line in a.lines { line.standing == b.lines[i].standing }
  prove every i, line in a.lines { line.standard_unbuilt == b.lines[i].standard_unbuilt }
  proof_only(
    first.new_work == second.new_work
      and first.discount == second.discount
      and are_same_but_for_concessions(a, b)
  )
}

proof fn quotes_ignore_concessions(a: [Line], b: [Line], new_scope: [Bool]) {
  require a.size == new_scope.size, b.size == new_scope.size
  require every i, line in a {
    line.standing == b[i].standing and line.quote() == b[i].quote()
  }

  claim sum_where(:orders, a, new_scope, line => line.quote())
    == sum_where(:orders, b, new_scope, line => line.quote())
}
