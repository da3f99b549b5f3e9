// Which film the sparks go on. That's the demonstration's while it has one, and else the visitor's.
import ./charge/sparking { Strike }
import ./film { Film }

// `photograph` is always the visitor's film.
pub type Camera {
  pub readonly photograph: Film,
  pub readonly demo_film: Film? = none,
  pub readonly next_serial: Int,
}
  claim @photograph.serial < @next_serial
  claim if @demo_film is some(film) { film.serial < @next_serial }

pub fn Camera.new() -> Camera { Camera { photograph: Film(0), next_serial: 1 } }

pub fn Camera.loaded(self) -> read Film {
  if @demo_film is some(film) { film } else { @photograph }
}

// Whether a film is blank, and can't be taken for one that this camera has had.
pub spec fn Camera.would_be_new(self, film: Film) -> Bool {
  film.is_blank() and film.serial >= @next_serial
}

// Whether it has the same films as before, and only the one that's loaded may have changed.
pub spec fn Camera.keeps_its_films(self, earlier: Camera) -> Bool {
  @next_serial == earlier.next_serial
    and (@demo_film is none) == (earlier.demo_film is none)
    and (@demo_film is none or identical(@photograph, earlier.photograph))
}

// Adds the strikes of one step to the film that's loaded.
pub fn Camera.record(edit self, strikes: [Strike], tick: Int) {
  if edit @demo_film is some(film) {
    film.add(strikes, tick)
  } else {
    @photograph.add(strikes, tick)
  }
}

pub fn Camera.wipe_photograph(edit self) { @photograph = @new_film() }

pub fn Camera.load_demo_film(edit self) {
  if @demo_film is none { @demo_film = @new_film() }
}

pub fn Camera.drop_demo_film(edit self) { @demo_film = none }

fn Camera.new_film(edit self) -> Film {
  @next_serial += 1
  Film(@next_serial - 1)
}
