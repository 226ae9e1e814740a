// The rules of one coupling: which state it's in, and what force it passes.
//
// The physics is all in whole numbers, so that a run is exactly repeatable. Lengths are in
// nanometers, masses in grams and times in milliseconds, which makes the unit of force a
// micronewton.

pub const millimeter = 1_000_000
pub const newton = 1_000_000

// A coupling parts if it's pulled harder than this.
pub const strength = 6 * newton

// An uncoupled coupling's pin stays lifted until it's drawn this far past its free play. Otherwise
// it would latch again at once, or at the train's first rattle.
const clearance = 10 * millimeter

pub const max_play = 16

// How far a coupling slides from one end of its free play to the other, in millimeters.
pub type Play = Int where 0 <= it <= max_play

pub type State = stretched | slack | bunched | parted

// Whether a coupling's halves are joined, and if they aren't, what will join them.
pub type Latch =
  | coupled
  // It has been uncoupled, and hasn't yet been drawn clear. It can still push, but it can't pull.
  | lifted(Readiness)
  // Its halves pass no force, and latch as soon as they meet.
  | open(Cause)

// Only a new push couples up a lifted pin. So it's unready if it was lifted during a push or while
// it was bunched, or has bunched since, and stays so until there's a moment with neither.
pub type Readiness = ready | unready

pub type Cause = torn | drawn_clear

pub fn Latch.is_undone(self) -> Bool { self != :coupled }

pub data Coupling {
  // How far it's drawn out from the middle of its free play. It's negative when it's pushed in.
  extension: Int,
  // How fast the extension is growing.
  speed: Int = 0,
  play: Play,
  latch: Latch = :coupled,
}

// How far a coupling can go each way from the middle before it bites.
pub fn leeway(play: Play) -> Int { play * millimeter / 2 }

pub fn Coupling.is_parted(self) -> Bool {
  // One that isn't coupled is parted, unless its pin is lifted and it's pushed past its free play.
  claim result == (@latch is :open(_) or (@latch != :coupled and not is_squeezed(self)))

  match @latch {
    :coupled => false
    :lifted(_) => @extension >= -leeway(@play)
    :open(_) => true
  }
}

pub spec fn is_squeezed(coupling: Coupling) -> Bool {
  -2 * coupling.extension > coupling.play * millimeter
}

pub fn Coupling.state(self) -> State {
  // These four conditions never overlap, and leave nothing out.
  claim (result == :parted) == @is_parted()
  claim (result == :stretched) == (not @is_parted() and 2 * @extension > @play * millimeter)
  claim (result == :bunched) == (not @is_parted() and -2 * @extension > @play * millimeter)
  claim (result == :slack) == (not @is_parted() and is_within_play(self))

  if @is_parted() { return :parted }
  if @extension > leeway(@play) { return :stretched }
  if @extension < -leeway(@play) { return :bunched }
  :slack
}

pub spec fn is_within_play(coupling: Coupling) -> Bool {
  -coupling.play * millimeter <= 2 * coupling.extension <= coupling.play * millimeter
}

// The force that draws the two vehicles together. It's negative if it pushes them apart.
pub fn Coupling.force(self) -> Int {
  claim if is_within_play(self) or @is_parted() { result == 0 }
  claim if result > 0 { @state() == :stretched }
  claim if result < 0 { @state() == :bunched }

  // What has been uncoupled can't be dragged along.
  claim if @latch != :coupled { result <= 0 }

  // Past its free play, a coupling that's held still passes half a newton for each millimeter.
  claim if @speed == 0 and @state() == :stretched { result == (@extension - leeway(@play)) / 2 }
  claim if @speed == 0 and @state() == :bunched { result == (@extension + leeway(@play)) / 2 }

  // One that's being driven further past its free play passes at least that, and one that's
  // springing back passes no more, so a coupling can't be a source of energy.
  claim if @speed >= 0 { result >= held_still(self) }
  claim if @speed <= 0 { result <= held_still(self) }

  match @state() {
    :stretched => max(0, spring(@extension - leeway(@play), @speed))
    :bunched => min(0, spring(@extension + leeway(@play), @speed))
    :slack | :parted => 0
  }
}

spec fn held_still(coupling: Coupling) -> Int {
  if coupling.is_parted() or is_within_play(coupling) { return 0 }
  reach = coupling.play * millimeter / 2
  (coupling.extension + if coupling.extension > 0 { -reach } else { reach }) / 2
}

// The damping is light, so that a bump can run the length of the train and come back.
fn spring(travel: Int, speed: Int) -> Int { travel / 2 + speed / 8 }

// How it will be latched a moment from now. A hard pull tears it, and like a knuckle coupler it
// latches again when its halves are pushed together. `is_pushed` says whether the engine or a hand
// is driving one part toward the other.
pub fn Coupling.next_latch(self, is_pushed: Bool = false) -> Latch {
  // Only a stretched coupling ever gives way.
  claim if result == :open(:torn) { @state() == :stretched or @latch == :open(:torn) }

  // A whole coupling holds up to 6 N, and no more. The figure is written out, so that a slip in
  // `strength` can't change this too.
  claim if @latch == :coupled {
    result == if @force() > 6_000_000 { :open(:torn) } else { :coupled }
  }

  // Parted halves latch as soon as they're back at the middle of the free play, and no sooner.
  claim if @latch is :open(_) {
    result == if @extension > 0 { @latch } else { :coupled }
  }

  // A pin stays lifted until it's over 10 mm past the free play, or a new push closes that up.
  claim if @latch is :lifted(_) {
    (result == :open(:drawn_clear)) == (2 * @extension > (@play + 20) * millimeter)
      and (result == :coupled) == (@latch == :lifted(:ready) and is_pushed and is_squeezed(self))
  }

  // A push is new if there has been a moment with no push and no pressure since the last.
  claim if @latch is :lifted(_) and result is :lifted(_) {
    (result == :lifted(:unready))
      == (is_squeezed(self) or (@latch == :lifted(:unready) and is_pushed))
  }

  // Latching never snatches: the coupling that it makes isn't pulling.
  claim if @latch != :coupled and result == :coupled {
    Coupling { ..self, latch: :coupled }.force() <= 0
  }

  match @latch {
    :coupled => if @force() > strength { :open(:torn) } else { :coupled }
    :open(_) => if @extension > 0 { @latch } else { :coupled }
    :lifted(_) if @extension > leeway(@play) + clearance => :open(:drawn_clear)
    :lifted(:ready) if @state() != :bunched => @latch
    :lifted(:ready) => if is_pushed { :coupled } else { :lifted(:unready) }
    :lifted(:unready) => if @readiness(is_pushed) == :ready { :lifted(:ready) } else { @latch }
  }
}

// How ready its pin is, if that's lifted now.
pub fn Coupling.readiness(self, is_pushed: Bool) -> Readiness {
  if is_pushed or @state() == :bunched { :unready } else { :ready }
}
