// Why an agency's credits add up over a whole history.
part of book

// Whether each agency's wallet has the credit that its chains were given and haven't spent.
pub spec fn Book.is_balanced(self) -> Bool {
  (every agency, wallet in @wallets { wallet.is_from(agency) }) and every agency: Name {
    (@wallets.get(agency)?.total() else 0) == net_credit(@chains, agency)
  }
}

pub spec fn net_credit(chains: [Chain], agency: Name) -> Int {
  chains.sum(chain => if chain.terms.agency == agency { chain.account.net_credit() } else { 0 })
}
