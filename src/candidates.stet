// What a run knows about one graduate. Throughout the program, a `graduate` is just an id, and a
// `candidate` is this record.
import ./ledger { OfferId }
import ./lists { Lists }

pub type Candidate {
  pub readonly id: Str,
  pub readonly has_left: Bool,
  pub readonly choices: [Text],    // as today's lists have them
  pub readonly offers: [OfferId],  // every offer that they've had
}
  claim every offer in @offers { offer.graduate == @id }

// `offers` is the graduate's entry in `Ledger.by_graduate`.
pub fn Candidate.new(lists: Lists, id: Str, offers: [OfferId]) -> Candidate {
  require lists.choices.has(id)
  proved require every offer in offers { offer.graduate == id }

  Candidate { id, has_left: lists.left.has(id), choices: lists.choices[id], offers }
}
