// Decides which sites are rubbed, and leaves what comes of it to the Ledger.
import /site/src/dice { Dice }
import /site/src/laundry/contact { Contact }
import /site/src/laundry/garments { Garment }
import /site/src/laundry/pile { Pile }
import /site/src/rules/ledger { Ledger }
import /site/src/rules/sites { Site }

const rubs_per_centimeter: F32 = 0.11

// Two pieces that have traded charge, and which way each of them went.
pub data Trade { positive: Garment, negative: Garment }

// Whether a site is sliding on a material that would give it charge of this sign.
pub spec fn is_rubbed(
  sites: [Site],
  pile: Pile,
  contacts: [Contact],
  site: Int,
  sign: Int,
) -> Bool {
  any contact in contacts {
    other = if site == contact.upper { contact.lower } else { contact.upper }
    (site == contact.upper or site == contact.lower)
      and is_sliding(pile, contact)
      and sites.get(site) is some(own)
      and sites.get(other) is some(partner)
      and own.material.gain_against(partner.material) == sign
  }
}

pub spec fn is_sliding(pile: Pile, contact: Contact) -> Bool {
  opaque
  pile.move_of(contact.upper) returns _
    and pile.move_of(contact.lower) returns _
    and (pile.move_of(contact.upper) - pile.move_of(contact.lower)).length() > 0
}

// Returns the last of the trades, if there were any.
pub fn step(edit ledger: Ledger, pile: Pile, contacts: [Contact], edit dice: Dice) -> Trade? {
  claim ledger.sites == old ledger.sites and ledger.ground == old ledger.ground
  claim every site in 0..ledger.charges.size {
    change = ledger.charges[site] - old ledger.charges[site]
    change == 0 or is_rubbed(old ledger.sites, pile, contacts, site, change.clamp(-1, 1))
  }

  claim every Ledger.rub(_, upper, lower) returned _ {
    contacts.has(Contact { upper, lower }) and is_sliding(pile, Contact { upper, lower })
  }

  var trade: Trade? = none
  for contact in contacts {
    slide = (pile.move_of(contact.upper) - pile.move_of(contact.lower)).length()
    if not dice.chance(slide * rubs_per_centimeter) { continue }

    (upper, lower) = (pile.owners[contact.upper], pile.owners[contact.lower])
    gain = ledger.rub(contact.upper, contact.lower)
    if gain > 0 { trade = Trade { positive: upper, negative: lower } }
    if gain < 0 { trade = Trade { positive: lower, negative: upper } }
  }

  trade
}
