// The player's hold on the chosen vehicle, by a pointer or by a key.
import ./grip { Grip, Pointer }
import ./playback
import ./railway { Hand }
import ./session

pub var grip: Grip? = none

// A key that's down, and is dragging a vehicle in place of a pointer.
data KeyGrip { code: Text, hand: Hand }
var key_grip: KeyGrip? = none

// What the train feels. If a pointer and a key both have hold of it, that's the pointer.
pub live hand = if @grip is some(held) { held.hand(session.poses) } else { @key_grip?.hand }

pub fn grab(number: Int, pointer: Pointer) {
  if @grip is some(held) and held.pointer.id != pointer.id { return }
  session.choose(number)
  @grip = Grip(number, session.poses, pointer)
}

pub fn drag(pointer: Pointer) {
  var moved = @grip else return
  if not moved.follow(pointer) { return }
  @grip = moved

  // A click that only chooses a wagon may wobble a little.
  if moved.strain(session.poses).abs() > 0.01 { playback.resume() }
}

pub fn release_pointer(id: Int) {
  if @grip?.pointer.id == id { @grip = none }
}

pub fn grab_by_key(code: Str, effort: Int) {
  @key_grip = KeyGrip { code, hand: Hand { vehicle: session.chosen, effort } }
  playback.resume()
}

pub fn release_key(code: Str) {
  if @key_grip is some(held) and held.code == code { @key_grip = none }
}

pub fn let_go_of_train() {
  @grip = none
  @key_grip = none
}

// A button or a key that's released in another window may never be reported.
task let_go_on_leaving {
  loop {
    await Window.wait_for(["blur"])
    let_go_of_train()
  }
}
