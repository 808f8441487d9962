// Adds up where we stand with each agency.
import ./chain { Chain }
import ./credits { Credit }
import ./terms { Name, Terms }
import ./totals { Total }

// One chain's debts aren't set against another's, so both sides may owe something.
pub data AgencyReport {
  agency: Name,
  net_fee: Total = Total {},
  we_owe: Total = Total {},
  owes_us: Total = Total {},
  usable_credit: Total = Total {},
}

// Returns every agency, in the order of the terms.
pub fn add_up(all_terms: [Terms], chains: [Chain], usable_credits: [Credit]) -> List<AgencyReport> {
  var by_name = Map.of(all_terms, terms => (terms.agency, AgencyReport { agency: terms.agency }))
  for chain in chains {
    edit sums = by_name.get(chain.terms.agency) else panic("a chain's terms are in the history")
    sums.net_fee.add(chain.account.net_fee)
    owed = chain.account.debts else continue
    edit total = if owed.owed_by is :us { sums.we_owe } else { sums.owes_us }
    for debt in owed.unpaid { total.add(debt.amount) }
  }

  for credit in usable_credits {
    edit sums = by_name.get(credit.agency) else panic("a credit's agency has terms")
    sums.usable_credit.add(credit.unspent)
  }

  by_name.values()
}
