// Lining up a putt, by the keys, the sliders or a pull.
import ./activity
import ./current
import ./paint/camera { Camera }
import ./pull { Pull }
import ./putting
import ./rules/shot { Aim }
import ./rules/vector { Vector }

pub fn set_aim(aim: Aim) {
  if putting.can_putt { current.take_aim(aim) }
}

pub fn turn(degrees: Int) {
  if current.own?.aim is some(aim) { set_aim(aim.turned(degrees)) }
}

pub fn strengthen(steps: Int) {
  if current.own?.aim is some(aim) { set_aim(aim.strengthened(steps)) }
}

pub fn start_pull(pointer: Int, pixel: Vector, camera: Camera) {
  aim_before = current.own?.aim else return
  if not putting.can_putt or activity.now is :pulling(_) { return }
  activity.begin(:pulling(Pull { pointer, from: pixel, to: pixel, camera, aim_before }))
}

pub fn move_pull(pointer: Int, pixel: Vector) {
  if activity.now is :pulling(held) and held.pointer == pointer {
    moved = Pull { ..held, to: pixel }
    activity.advance(:pulling(moved))
    if moved.aim() is some(aim) { set_aim(aim) } else { current.put_aim_back(moved.aim_before) }
  }
}

pub fn release_pull(pointer: Int) {
  if activity.now is :pulling(held) and held.pointer == pointer {
    if held.aim() is none { activity.call_off() } else { putting.putt() }
  }
}
