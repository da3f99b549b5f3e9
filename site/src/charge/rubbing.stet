// Decides which sites are rubbed, and leaves what comes of it to the Ledger.
import /site/src/dice { Dice }
import /site/src/laundry/garments { Garment }
import /site/src/laundry/overlaps { Contact }
import /site/src/laundry/pile { Pile }
import /site/src/rules/ledger { Ledger }

const rubs_per_centimeter: F32 = 0.11

// Two pieces that have traded charge, and which way each of them went.
pub data Trade { positive: Garment, negative: Garment }

// Returns the last of the trades, if there were any.
pub fn step(edit ledger: Ledger, pile: Pile, contacts: [Contact], edit dice: Dice) -> Trade? {
  var trade: Trade? = none
  for contact in contacts {
    slide = (pile.move_of(contact.upper) - pile.move_of(contact.lower)).length()
    if not dice.chance(slide * rubs_per_centimeter) { continue }

    (upper, lower) = (pile.owners[contact.upper], pile.owners[contact.lower])
    gain = ledger.rub(contact.upper, contact.lower)
    if gain > 0 { trade = Trade { positive: upper, negative: lower } }
    if gain < 0 { trade = Trade { positive: lower, negative: upper } }
  }

  trade
}
