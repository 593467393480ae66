// What the generated tests share.
import random
import server/scenarios { Peers, remove_file, write_file }
import /src/fake_service { FakeService }

with scenarios, Peers = FakeService {}

pub type Few = Int where 0 <= it <= 8

pub const season_divisions: [(Str, Int, Str)] = [
  ("Audit", 2, "di cy bob ann eve"),
  ("Risk", 1, "ann bob cy di eve"),
  ("Tech", 1, "eve ann di bob"),
]

pub const season_graduates: [(Str, Str)] = [
  ("ann", "Tech Risk Audit"),
  ("bob", "Risk Tech Audit"),
  ("cy", "Tech Risk Audit"),
  ("di", "Tech Risk Audit"),
  ("eve", "Audit Tech"),
]

pub fn reply_to_some(edit rng: random.Rng) {
  for offer in copy Peers.offers {
    match (offer.status[..], rng.below(8)) {
      ("open", 0..=2) => Peers.reply(offer.graduate, "accepted", offer.division)
      ("open" | "accepted", 3) => Peers.reply(offer.graduate, "declined", offer.division)
      else => {}
    }
  }
}

// Loses the ledger, puts back one of the backups, or leaves it alone.
pub fn shake_ledger(backups: [Text], edit rng: random.Rng) {
  backup = rng.choice(backups.last_items(4)) else return
  match rng.below(3) {
    0 => remove_file("intake/ledger.json")
    1 => write_file("intake/ledger.json", backup)
    else => {}
  }
}
