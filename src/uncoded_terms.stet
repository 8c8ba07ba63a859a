// Terms with no old code can't be audited, so `audit` warns of those that have invoices.

import ./accounts { Account }

// Returns the names of the terms whose invoices aren't audited, in the order of the accounts.
pub fn left_out_terms(accounts: [Account]) -> List<Text> {
  // An invoice that isn't audited has its terms named.
  claim every account in accounts {
    if is_left_out(account) { result.has(account.terms.name) }
  }

  // No name is needless, or comes twice.
  claim every name in result {
    any account in accounts { is_left_out(account) and account.terms.name == name }
  }

  claim result.all_distinct(name => name)

  var names = Set<Text>()
  for at, account in accounts {
    invariant every done in accounts[..at] {
      if is_left_out(done) { names.has(done.terms.name) }
    }

    if account.terms.old_code is none and not account.invoices.is_empty() {
      names.add(account.terms.name)
    }
  }

  names.keys()
}

pub fn uncoded_warning(terms_name: Str) -> Text {
  "{terms_name} has no old code, so its invoices aren't audited"
}

spec fn is_left_out(account: Account) -> Bool {
  account.terms.old_code is none and account.invoices.size > 0
}
