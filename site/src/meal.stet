// The state of the page: the soup that's on the table.
import ./soup { Soup }

pub var soup = Soup.served(new_seed())

fn new_seed() -> Int { Random.below(1_000_000_000) }
