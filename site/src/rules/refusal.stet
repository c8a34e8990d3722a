// Why a league, a pool or a ledger refuses a change. entry.stet has the words for each.

pub type Refusal = name_taken | full | too_many_years | too_many_tries | mixed_years | out_of_date
