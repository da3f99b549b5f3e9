// Damp cloth, through which charge creeps and leaks to the ground until it dries.
import shading { Vec2 }
import /site/src/dice { Dice }
import /site/src/laundry/contact { Contact, are_in_contact }
import /site/src/laundry/garments { Garment }
import /site/src/laundry/overlaps { Overlaps }
import /site/src/laundry/pile { Pile }
import /site/src/rules/ledger { Ledger }
import /site/src/rules/sites { soaked }

// Creeping is slow, so each site and link only has a turn once in this many steps.
const turn_ticks = 10
const creep_chance: F32 = 0.12
const leak_chance: F32 = 0.015
const drying_chance: F32 = 0.15

pub const spray_radius: F32 = 7
const hop_ticks = 36

// A unit that has just moved, kept so that it can be shown on its way. If `to` is none, it leaked.
pub data Hop { from: Size, to: Size?, sign: Int, tick: Int }

pub type Seepage { pub readonly hops: List<Hop> = [], tick: Int = 0 }

pub fn Seepage.new() -> Seepage { Seepage {} }

// How far along its way a hop is, from 0 to 1.
pub fn Seepage.progress(self, hop: Hop) -> F32 { F32(@tick - hop.tick) / hop_ticks }

// Stops showing the units that are on their way to or from a piece.
pub fn Seepage.forget(edit self, garment: Garment, owners: [Garment]) {
  @hops.retain(hop => owners[hop.from] != garment and owners[hop.to else hop.from] != garment)
}

spec fn is_no_wetter(ledger: Ledger, earlier: Ledger) -> Bool {
  ledger.sites.size == earlier.sites.size and every site in 0..ledger.sites.size {
    ledger.sites[site].moisture <= earlier.sites[site].moisture
  }
}

// Whether two sites are side by side on a piece, and at least one of them is damp.
pub spec fn is_wet_link(ledger: Ledger, pile: Pile, a: Size, b: Size) -> Bool {
  (pile.has_link(a, b) or pile.has_link(b, a)) and (ledger.is_damp_at(a) or ledger.is_damp_at(b))
}

// Every site and link gets its turn, and nothing comes of it unless there's water.
pub fn Seepage.step(
  edit self,
  edit ledger: Ledger,
  pile: Pile,
  contacts: [Contact],
  edit dice: Dice,
) {
  claim ledger.has_same_weave(old ledger) and ledger.keeps_dry_cloth(old ledger)
  claim every Ledger.flow(then, a, b) returned _ {
    are_in_contact(contacts, a, b) or is_wet_link(then, pile, a, b)
  }

  claim is_no_wetter(ledger, old ledger)
  claim ledger.ground == old ledger.ground or (old ledger).has_damp()

  @tick += 1
  now = @tick
  @hops.retain(hop => now - hop.tick < hop_ticks)

  turn = now % turn_ticks
  for piece in pile.pieces {
    for index in turn..piece.cloth.mesh.links.size by turn_ticks {
      (a, b) = piece.cloth.mesh.links[index]
      @creep(edit ledger, piece.first_site + a, piece.first_site + b, edit dice)
    }
  }

  for index in turn..contacts.size by turn_ticks {
    @creep(edit ledger, contacts[index].upper, contacts[index].lower, edit dice)
  }

  for site in turn..ledger.sites.size by turn_ticks {
    invariant ledger.has_same_weave(old ledger) and ledger.keeps_dry_cloth(old ledger)

    @leak(edit ledger, site, edit dice)
    if dice.chance(drying_chance) { wet(edit ledger, site, -1) }
  }
}

fn Seepage.creep(edit self, edit ledger: Ledger, a: Size, b: Size, edit dice: Dice) {
  difference = (ledger.charges[a] - ledger.charges[b]).abs()
  if difference == 0 or not dice.chance(creep_chance * F32(difference)) { return }

  // The Ledger takes any two sites with thread to be wired together, but these may only be
  // neighbors.
  if not ledger.sites[a].is_damp() and not ledger.sites[b].is_damp() { return }

  // A unit is shown leaving the fuller site, whichever its sign.
  (from, to) = if ledger.charges[a].abs() > ledger.charges[b].abs() { (a, b) } else { (b, a) }
  sign = ledger.flow(from, to).clamp(-1, 1)
  if sign != 0 { @hops.push(Hop { from, to, sign, tick: @tick }) }
}

fn Seepage.leak(edit self, edit ledger: Ledger, site: Size, edit dice: Dice) {
  if not dice.chance(leak_chance * F32(ledger.charges[site].abs())) { return }
  sign = ledger.leak(site)
  if sign != 0 { @hops.push(Hop { from: site, to: none, sign, tick: @tick }) }
}

// Adds water to a site, or takes it away if the amount is negative.
fn wet(edit ledger: Ledger, site: Size, amount: Int) {
  ledger.set_moisture(site, (ledger.sites[site].moisture + amount).clamp(0, soaked))
}

// Whether a spray that's aimed at a place reaches a site.
pub spec fn is_misted(pile: Pile, overlaps: Overlaps, site: Size, place: Vec2) -> Bool {
  opaque
  pile.place_of(site) returns _
    and (pile.place_of(site) - place).length() < 7
    and overlaps.is_on_top(pile, site)
}

// Mists whatever lies on top around a place, most heavily in the middle.
pub fn spray(edit ledger: Ledger, pile: Pile, overlaps: Overlaps, place: Vec2) {
  claim ledger.has_same_weave(old ledger) and ledger.charges == old ledger.charges
  claim every site in 0..ledger.sites.size {
    ledger.keeps(old ledger, site) or is_misted(pile, overlaps, site, place)
  }

  for site in 0..ledger.sites.size {
    depth = spray_radius - (pile.place_of(site) - place).length()
    if depth > 0 and overlaps.is_exposed(pile, site) {
      wet(edit ledger, site, depth.to_int_clamped(1, 3))
    }
  }
}

// The cotton sock came out of the dryer too soon, and its foot is still wet.
pub fn wet_the_cotton(edit ledger: Ledger, pile: Pile) {
  sock = pile.piece(:cotton_sock)
  for node, flat in sock.cloth.mesh.rest[..sock.site_count()] {
    wet(edit ledger, sock.first_site + node, (flat.y * 14).to_int_clamped(0, soaked))
  }
}
