// How the experiment is being watched. None of this may change its draws or its count, so it's kept
// apart from lab.stet, which is the only file that can start it again.
import ./chart { Order }
import ./hall { MachineId }
import ./numbers { Number }

pub table Speed | label: Str | factor: F64 {
  paused        | "Pause"    | 0.0
  slow          | "¼×"       | 0.25
  normal        | "1×"       | 1.0
  fast          | "3×"       | 3.0
  fastest       | "10×"      | 10.0
}

pub var speed = Speed.normal
pub var chart_order = Order.by_number

// The machine that's shown large, and a ball that's picked out in every machine.
pub var watched: MachineId = 0
pub var spotlit: Number? = none

// This isn't saved, so a reload shows a study's results again.
pub var are_results_hidden = false

pub fn set_speed(wanted: Speed) { @speed = wanted }

pub fn watch(id: MachineId) { @watched = id }

// Each seat has its own machine, except that the watched one has lent its seat to the first.
pub fn watch_seat(seat: MachineId) {
  if seat != 0 {
    @watched = if seat == @watched { 0 } else { seat }
  }
}

pub fn spotlight(number: Number?) { @spotlit = number }

pub fn order_chart(order: Order) { @chart_order = order }

pub fn hide_results() { @are_results_hidden = true }

pub fn show_results() { @are_results_hidden = false }
