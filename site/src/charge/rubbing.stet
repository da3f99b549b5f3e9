// Decides which sites are rubbed, and leaves what comes of it to the Ledger.
import /site/src/dice { Dice }
import /site/src/laundry/overlaps { Contact }
import /site/src/laundry/pile { Pile }
import /site/src/rules/ledger { Ledger }

const rubs_per_centimeter: F32 = 0.11

pub fn step(edit ledger: Ledger, pile: Pile, contacts: [Contact], edit dice: Dice) {
  for contact in contacts {
    slide = (pile.move_of(contact.upper) - pile.move_of(contact.lower)).length()
    if dice.chance(slide * rubs_per_centimeter) { _ = ledger.rub(contact.upper, contact.lower) }
  }
}
