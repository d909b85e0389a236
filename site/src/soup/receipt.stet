// A record of what two bowls held, which only proofs can read. It has a file to itself, so that the
// only way to make one is the function below, whose callers app.stet lists.
import ./soup { Soup }

pub type Receipt { pub readonly soup: ProofOnly<Soup>, pub readonly last: ProofOnly<Soup?> }

pub fn Receipt.new(soup: Soup, last: Soup?) -> Receipt {
  Receipt { soup: proof_only(soup), last: proof_only(last) }
}
