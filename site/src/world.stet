// Everything that happens on the table. None of it is on the GPU, which only draws it.
import shading { Vec2 }
import ./camera { Camera }
import ./charge/cling
import ./charge/damp { Seepage }
import ./charge/rubbing
import ./charge/sewing
import ./charge/sparking
import ./charge/thread { Embroidery }
import ./dice { Dice }
import ./film { Film, Track }
import ./hand { Hand, HandId, Tool, most_fingers }
import ./laundry/aiming
import ./laundry/contact { Contact, are_in_contact }
import ./laundry/garments { Garment }
import ./laundry/overlaps { Overlaps }
import ./laundry/pile { Pile }
import ./news { News }
import ./rules/ledger { Ledger }
import ./rules/sites { Site }

// The laundry as it was at the start, which is what a wash brings a piece back to.
type Start { pile: Pile, sites: List<Site>, embroidery: Embroidery }
  claim @sites.size == @pile.owners.size and @embroidery.keeps_within_pieces(@pile.owners)
  claim every site, owner in @pile.owners {
    @sites[site].material == owner.material and (owner != :balloon or not @sites[site].has_thread)
  }

// `hands` has just those that are pressed.
pub type World {
  pub readonly pile: Pile,
  pub readonly ledger: Ledger,
  pub readonly hands: Map<HandId, Hand> = Map(),
  pub readonly ticks: Int = 0,
  pub readonly camera: Camera = Camera(),
  pub readonly seepage: Seepage = Seepage(),
  pub readonly embroidery: Embroidery,
  pub readonly news: News = News(),
  pub readonly overlaps: Overlaps,
  start: Start,
  dice: Dice,
}
  // Each site is of its piece's material, and the balloon has no thread.
  claim @ledger.sites.size == @pile.owners.size
  claim every site, owner in @pile.owners { @ledger.sites[site].material == owner.material }
  claim every site, owner in @pile.owners {
    owner != :balloon or not @ledger.sites[site].has_thread
  }
  claim @embroidery.keeps_within_pieces(@pile.owners)
  claim @start.pile.owners == @pile.owners
  // Only a pressed Drag hand holds a piece, and ten fingers at most are in play.
  claim every id, _ in @pile.holds { @hands.get(id)?.tool == :drag }
  claim @finger_count() <= 10

pub fn World.new(seed: u32) -> World {
  claim every charge in result.ledger.charges { charge == 0 }
  claim result.camera.photograph.is_blank() and result.camera.demo_film is none
  claim identical(result.start.pile, result.pile) and result.start.sites == result.ledger.sites
  claim identical(result.start.embroidery, result.embroidery)

  pile = Pile()
  var ledger = Ledger(pile.owners.map(garment => Site { material: garment.material }))
  damp.wet_the_cotton(edit ledger, pile)
  var embroidery = Embroidery()
  sewing.sew_zigzag(edit embroidery, edit ledger, pile.piece(:silk_scarf))
  start = Start { pile, sites: ledger.sites, embroidery }
  World { overlaps: Overlaps(pile), pile, ledger, embroidery, start, dice: Dice(seed) }
}

// Only the camera is kept, so that the new film's serial follows the old ones'.
pub fn World.start_over(edit self, seed: u32) {
  claim (old @camera).would_be_new(@camera.photograph) and @camera.demo_film is none

  self = World { ..World(seed), camera: @camera }
  @drop_demo_film()
  @wipe_photograph()
}

fn World.finger_count(self) -> Int { @hands.keys().count(id => id is :finger(_)) }

// A hand that's pressed already stays as it is, and a finger beyond the tenth does nothing.
// `is_blind` says that the visitor couldn't see the table. Returns the piece that the press washed.
pub fn World.press(
  edit self,
  id: HandId,
  at: Vec2,
  tool: Tool,
  is_blind: Bool = false,
) -> ignorable Garment? {
  claim @keeps_start_and_films(old self) and @keeps_other_hands(old self, id)

  spec is_refused = old @hands.has(id) or (id is :finger(_) and (old self).finger_count() >= 10)
  claim if is_refused {
    identical(self, old self)
  } else {
    identical(@hands.get(id), Hand { at, tool })
  }

  // A Drag hand takes the piece that it lands on, and lifts it, unless two hands have it already.
  claim if not is_refused and tool == :drag {
    if aiming.spot_at(old @pile, at) is some(spot) and (old @pile).hands_on(spot.garment) < 2 {
      @pile.held_by(id) == spot.garment and @pile.stack.last() == spot.garment
    } else {
      identical(@pile, old @pile)
    }
  }

  // A Wash hand washes the piece that it lands on, if that could be seen. No other press moves
  // charge, damp or thread.
  claim if not is_refused
      and tool == :wash
      and not is_blind
      and aiming.spot_at(old @pile, at) is some(spot) {
    @has_washed(old self, spot.garment) and result == spot.garment
  } else {
    identical(@ledger, old @ledger)
      and identical(@embroidery, old @embroidery)
      and result is none
      and (tool == :drag or identical(@pile, old @pile))
  }

  if @hands.has(id) or (id is :finger(_) and @finger_count() >= most_fingers) { return none }
  @hands[id] = Hand { at, tool }
  if tool == :drag and aiming.spot_at(@pile, at) is some(spot) {
    @pile.pick_up(id, spot.site_to_hold(@pile))

    // The piece is now on top, even if it's let go before it has moved.
    @map_overlaps()
  } else if tool == :wash and not is_blind and aiming.spot_at(@pile, at) is some(spot) {
    @wash(spot.garment)
    return spot.garment
  }

  none
}

// Whether one piece is as it was at the start, and every other is as it was just before.
spec fn World.has_washed(self, earlier: World, garment: Garment) -> Bool {
  has_right_sites = every site, owner in @pile.owners {
    if owner == garment {
      @ledger.charges.get(site) == 0 and @ledger.sites.get(site) == @start.sites.get(site)
    } else {
      @ledger.keeps(earlier.ledger, site)
    }
  }

  has_right_stitches = every a, owner in @pile.owners {
    source = if owner == garment { @start.embroidery } else { earlier.embroidery }
    every b: Int { @embroidery.has_stitch(a, b) == source.has_stitch(a, b) }
  }

  has_right_places = if earlier.pile.is_held(garment) {
    identical(@pile, earlier.pile)
  } else {
    @pile.stack.last() == garment and every other: Garment {
      source = if other == garment { @start.pile } else { earlier.pile }
      identical(@pile.pieces.get(Int(other)), source.pieces.get(Int(other)))
    }
  }

  has_right_sites and has_right_stitches and has_right_places
}

fn World.wash(edit self, garment: Garment) {
  claim @has_washed(old self, garment)
  claim @keeps_start_and_films(old self)
  claim identical(@hands, old @hands) and identical(@pile.holds, old @pile.holds)

  for site, fresh in @start.sites {
    if @pile.owners[site] == garment { @ledger.wash(site, fresh.moisture, fresh.has_thread) }
  }

  @embroidery.restore(garment, @pile.owners, @start.embroidery)
  @seepage.forget(garment, @pile.owners)

  // No hand may take a piece from another, so one that's held is washed where it is.
  if not @pile.is_held(garment) { @pile.put_back(garment, @start.pile) }
  @map_overlaps()
}

// A hand that isn't pressed does nothing.
pub fn World.move_hand(edit self, id: HandId, to: Vec2) {
  claim @keeps_charge_and_films(old self) and @keeps_other_hands(old self, id)
  claim identical(@pile, old @pile) and @hands.get(id)?.tool == (old @hands).get(id)?.tool
  claim if not old @hands.has(id) { identical(self, old self) }

  // Only a needle that has moved adds thread.
  claim every site in 0..@ledger.sites.size {
    was = old @ledger.sites[site]
    @ledger.sites[site] == was
      or ((old @hands).get(id) is some(hand)
        and hand.tool == :sew
        and hand.at != to
        and @ledger.sites[site] == Site { ..was, has_thread: true })
  }

  // New thread lies only where that needle went.
  claim every stitch in @embroidery.stitches {
    (old @embroidery).has_stitch(stitch.a, stitch.b)
      or ((old @hands).get(id) is some(hand)
        and hand.tool == :sew
        and sewing.is_by_path(@pile, stitch.a, stitch.b, hand.at, to))
  }

  hand = @hands.get(id) else return
  if to == hand.at { return }
  last_site = if hand.tool == :sew { @move_needle(hand, to) } else { none }
  @hands[id] = Hand { ..hand, at: to, last_site }
}

// Sews along a hand's move, and returns the site where the needle ends up.
fn World.move_needle(edit self, hand: Hand, to: Vec2) -> Size? {
  stitch_count = @embroidery.stitches.size
  end = sewing.sew_along(edit @embroidery, edit @ledger, @pile, hand.last_site, hand.at, to)

  // New thread may cross other thread, though nothing has moved.
  if @embroidery.stitches.size > stitch_count { @map_overlaps() }
  end
}

pub fn World.lift(edit self, id: HandId) {
  claim @keeps_charge_and_films(old self) and @ledger.sites == old @ledger.sites
  claim @keeps_other_hands(old self, id) and not @hands.has(id)

  _ = @hands.swap_remove(id)
  @pile.let_go(id)
}

pub fn World.lift_all(edit self) {
  claim @keeps_charge_and_films(old self) and @ledger.sites == old @ledger.sites
  claim @hands.is_empty() and @pile.holds.is_empty()

  while not @hands.is_empty() { @lift(@hands.key_at(0)) }
}

// Whether every hand but one is where it was, with the same tool and the same hold.
spec fn World.keeps_other_hands(self, earlier: World, id: HandId) -> Bool {
  every other: HandId {
    other == id
      or (identical(@hands.get(other), earlier.hands.get(other))
        and identical(@pile.holds.get(other), earlier.pile.holds.get(other)))
  }
}

// Unless it washes, a hand itself moves no charge.
spec fn World.keeps_charge_and_films(self, earlier: World) -> Bool {
  @ledger.charges == earlier.ledger.charges and @keeps_start_and_films(earlier)
}

spec fn World.keeps_start_and_films(self, earlier: World) -> Bool {
  identical(@start, earlier.start) and identical(@camera, earlier.camera)
}

pub fn World.wipe_photograph(edit self) {
  claim (old @camera).would_be_new(@camera.photograph)
  claim identical(@camera.demo_film, old @camera.demo_film)
  claim identical(self, World { ..old self, camera: @camera })

  @camera.wipe_photograph()
}

// Gives the demonstration a blank film, unless it has one already.
pub fn World.load_demo_film(edit self) {
  claim identical(@camera.photograph, old @camera.photograph) and identical(@start, old @start)
  claim if old @camera.demo_film is none {
    @camera.demo_film is some(film) and (old @camera).would_be_new(film)
  } else {
    identical(self, old self)
  }

  @camera.load_demo_film()
}

pub fn World.drop_demo_film(edit self) {
  claim @camera.demo_film is none and identical(@camera.photograph, old @camera.photograph)
  claim identical(self, World { ..old self, camera: @camera })

  @camera.drop_demo_film()
}

spec fn World.is_sprayed(self, site: Size) -> Bool {
  any _, hand in @hands {
    hand.tool == :spray and damp.is_misted(@pile, @overlaps, site, hand.at)
  }
}

spec fn World.is_struck(self, site: Size, since: Film) -> Bool {
  any strike in @camera.loaded().strikes_since(since) { strike.touches(@pile, site) }
}

// The page calls this 60 times for each second that passes. Its claims come in groups, which have
// the names and the order of README.md's rules.
pub fn World.step(edit self) {
  // Rubbing. Only sites that slide on each other are rubbed. Dry cloth that isn't sprayed or struck
  // keeps its charge but for that, and then the two materials decide which way it changes.
  claim every Ledger.rub(_, upper, lower) returned _ {
    contact = Contact { upper, lower }
    @overlaps.contacts.has(contact) and rubbing.is_sliding(@pile, contact)
  }

  claim every site in 0..@ledger.sites.size {
    change = @ledger.charges[site] - old @ledger.charges[site]
    if old @ledger.sites[site].is_dry_cloth()
        and not @is_sprayed(site)
        and not @is_struck(site, (old @camera).loaded()) {
      change == 0
        or rubbing.is_rubbed(@ledger.sites, @pile, @overlaps.contacts, site, change.clamp(-1, 1))
    }
  }

  // Damp and thread. No site's material or thread changes, and only the spray makes one wetter.
  claim @ledger.has_same_weave(old @ledger)
  claim every site in 0..@ledger.sites.size {
    @ledger.sites[site].moisture <= old @ledger.sites[site].moisture or @is_sprayed(site)
  }

  // Charge flows only where two sites touch or two threads cross, along a stitch, or through water
  // between neighbors. The lemma below shows that those last two stay within a piece.
  claim every Ledger.flow(ledger, a, b) returned _ {
    are_in_contact(@overlaps.contacts, a, b)
      or are_in_contact(@overlaps.crossings, a, b)
      or (old @embroidery).has_stitch(a, b)
      or damp.is_wet_link(ledger, @pile, a, b)
  }

  // While nothing is damp or being sprayed, only a spark to the ball reaches the ground.
  claim @ledger.ground == old @ledger.ground
    or (old @ledger).has_damp()
    or (any _, hand in @hands { hand.tool == :spray })
    or Ledger.discharge_to_ground returned some(_)

  // Sparks. They keep the rules of sparking.step, for the table as this step leaves it.
  claim never uses Ledger.discharge except [sparking.step]
  claim never uses Ledger.discharge_to_ground except [sparking.step]
  claim every sparking.step(_, laundry, map, _) returned _ {
    identical(laundry, @pile) and identical(map, @overlaps)
  }

  // The film. The one that's loaded gains every spark that moved charge, at the places that it
  // joined, and no others.
  spec earlier = (old @camera).loaded()
  claim if succeeds {
    sparking.has_every_spark(@camera.loaded().strikes_since(earlier), @pile)
  }

  claim if succeeds {
    sparking.spark_count() == sparking.channel_count(@camera.loaded().strikes_since(earlier))
  }

  // Its tracks stay as they were, and so does the photograph while the demonstration has a film.
  claim @camera.loaded().carries_on(earlier)
  claim identical(@camera.loaded(), earlier) or @camera.loaded().count > earlier.count
  claim @camera.keeps_its_films(old @camera)

  // Hands. Whatever is laid over a piece or clings to it, each hand keeps its tool and its spot.
  claim identical(@hands, old @hands) and @pile.has_same_holds(old @pile)

  // Washing. What a wash goes back to never changes.
  claim identical(@start, old @start)

  @ticks += 1
  @news.step()
  @move_laundry()
  @move_charge()
}

// With World.step's claim of where charge flows, this says that it passes from one piece to another
// only where they touch.
pub proof fn stitches_and_water_stay_within_a_piece(
  world: World,
  ledger: Ledger,
  a: Size,
  b: Size,
) {
  claim if world.embroidery.has_stitch(a, b) or damp.is_wet_link(ledger, world.pile, a, b) {
    world.pile.owners.get(a) == world.pile.owners.get(b)
  }
}

fn World.move_laundry(edit self) {
  @pile.pull_toward(@hands)
  cling.step(edit @pile, @ledger, @overlaps)
  @pile.step()
  if not @pile.is_still() { @map_overlaps() }
}

fn World.map_overlaps(edit self) { @overlaps = Overlaps(@pile, stitches: @embroidery.stitches) }

fn World.move_charge(edit self) {
  for _, hand in @hands {
    if hand.tool == :spray { damp.spray(edit @ledger, @pile, @overlaps, hand.at) }
  }

  trade = rubbing.step(edit @ledger, @pile, @overlaps.contacts, edit @dice)
  @seepage.step(edit @ledger, @pile, @overlaps.contacts, edit @dice)
  @embroidery.step(edit @ledger, @overlaps, edit @dice)
  strikes = sparking.step(edit @ledger, @pile, @overlaps, edit @dice)
  @camera.record(strikes, @ticks)

  // A spark is reported first, so that it's ahead of any rubbing elsewhere.
  if strikes.first() is some(strike) { @news.report(:sparked(strike.trunk.spark)) }
  if trade is some(latest) { @news.report(:traded(latest)) }
}

// The tracks of the strikes that went off in the latest steps.
pub fn World.new_tracks(self, steps: Int = 1) -> [Track] {
  tracks = @camera.loaded().tracks
  tracks[tracks.partition_point(track => track.tick <= @ticks - steps)..]
}

pub fn World.charge_on(self, garment: Garment) -> Int {
  @pile.piece(garment).charges(@ledger).sum()
}
