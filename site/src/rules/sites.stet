// A site is a spot on a piece of laundry, about as large as a thumbprint, that can hold charge.
import ./materials { Material }

pub const soaked = 100

pub type Moisture = Int where 0 <= it <= soaked
pub data Site { material: Material, moisture: Moisture = 0, has_thread: Bool = false }

pub fn Site.is_damp(self) -> Bool { @moisture > 0 }
pub fn Site.is_dry_cloth(self) -> Bool { @moisture == 0 and not @has_thread }

// Many claims speak of dry cloth, and would say less if this left some of it out.
claim every site: Site {
  site.is_dry_cloth() == (site == Site { material: site.material })
}

// What charge has to pass through, to get from a site to one that it touches.
pub type Passage = blocked | damp | metal

pub fn passage_between(a: Site, b: Site) -> Passage {
  claim (result == :metal) == (a.has_thread and b.has_thread)
  claim (result != :blocked)
    == ((a.moisture > 0 or a.has_thread) and (b.moisture > 0 or b.has_thread))

  if a.is_dry_cloth() or b.is_dry_cloth() { return :blocked }
  if a.has_thread and b.has_thread { :metal } else { :damp }
}
