// Tests of the drags that lay and lift pipe.
import test_tabs { BrowserTab, css }
import ../test_helpers/canvas { drag_through, pixel_at, point_at }
import ../test_helpers/open_page { open_gpu_page }
import ../test_helpers/play_page { choose }

with test_tabs

test "a quick drag of the wrench lifts the pieces that the pointer skipped" {
  set_time_limit(8m)
  tab = open_gpu_page()
  choose(tab, "A Valve of Your Own")
  drag_through(tab, [(5, 5), (5, 7), (0, 7)])
  tab.click("Lift pipe")
  drag_through(tab, [(4, 7), (2, 7)])
  expect tab.texts(css(".spare")) == ["5 spare"]
}

test "a drag lays or lifts the same pipe, however far apart the pointer's reports are" {
  set_time_limit(8m)
  tab = open_gpu_page()
  choose(tab, "The Missing Length")
  capped_end = (F32(8), F32(2))
  line = List.filled_by(5, i => (F32(8), F32(3 + i)))
  for stride in [1, 2, 4] {
    reports = line.chunks(stride).map(cells => cells[0])
    for sweep in [reports, reports.reversed()] {
      drag_through(tab, [capped_end] + reports)
      expect tab.texts(css(".spare")) == ["14 spare"]
      tab.press("l")
      drag_through(tab, sweep)
      tab.press("l")
      expect tab.texts(css(".spare")) == ["19 spare"]
    }
  }
}

test "a resting finger doesn't draw pipe from where another one taps" {
  set_time_limit(8m)
  tab = open_gpu_page()
  choose(tab, "The Missing Length")
  (resting, tapped) = (pixel_at(tab, 8, 6), pixel_at(tab, 8, 2))
  tab.finger_down(css("canvas"), resting.0, resting.1, finger: 1)
  tab.finger_down(css("canvas"), tapped.0, tapped.1, finger: 2)
  tab.finger_move(css("canvas"), resting.0 + 3, resting.1, finger: 1)
  tab.finger_up(2)
  tab.finger_up(1)
  expect tab.texts(css(".spare")) == ["19 spare"]
}

type Tool = mouse | keys | finger(number: Int)

// Starts to draw at the capped end in "The Missing Length", and goes one cell south.
fn begin_drag(tab: BrowserTab, tool: Tool) {
  match tool {
    :mouse => {
      point_at(tab, 8, 2)
      tab.pointer_down()
    }
    :keys => {
      tab.focus(css("canvas"))
      for _ in 0..2 { tab.press("left") }
      tab.key_down("shift")
    }
    :finger(number) => {
      (x, y) = pixel_at(tab, 8, 2)
      tab.finger_down(css("canvas"), x, y, finger: number)
    }
  }

  step_south(tab, tool, 3)
}

fn step_south(tab: BrowserTab, tool: Tool, row: F32) {
  (x, y) = pixel_at(tab, 8, row)
  match tool {
    :mouse => tab.point_at(css("canvas"), x, y)
    :keys => tab.press("down")
    :finger(number) => tab.finger_move(css("canvas"), x, y, finger: number)
  }
}

fn end_drag(tab: BrowserTab, tool: Tool) {
  match tool {
    :mouse => tab.pointer_up()
    :keys => tab.key_up("shift")
    :finger(number) => tab.finger_up(number)
  }
}

fn brush_against(tab: BrowserTab, tool: Tool) {
  (x, y) = pixel_at(tab, 10, 5)
  match tool {
    :mouse => {
      tab.point_at(css("canvas"), x, y)
      tab.hover(css("h1"))
    }
    :keys => {
      tab.key_down("shift")
      tab.press("left")
      tab.key_up("shift")
    }
    :finger(number) => {
      tab.finger_down(css("canvas"), x, y, finger: number)
      tab.finger_move(css("canvas"), x + 3, y, finger: number)
      tab.finger_up(number)
    }
  }
}

test "a drag follows whatever began it, and nothing else can steer or end it" {
  set_time_limit(8m)
  tab = open_gpu_page()
  choose(tab, "The Missing Length")
  for tool in [Tool.mouse, :keys, :finger(1)] {
    for other in [Tool.mouse, :keys, :finger(2)] {
      if other == tool { continue }
      tab.click("Start over")
      begin_drag(tab, tool)
      brush_against(tab, other)
      step_south(tab, tool, 4)
      end_drag(tab, tool)
      expect (tool, other, tab.texts(css(".spare"))) == (tool, other, ["17 spare"])
    }
  }
}

test "a puzzle with no spare pipe says so, and one whose pipe is used up names the wrench" {
  set_time_limit(8m)
  tab = open_gpu_page()
  choose(tab, "Always Full")
  drag_through(tab, [(3, 4), (3, 6)])
  expect tab.has_text(css(".toast"), "This puzzle has no pipe to lay.")
  expect tab.count(css(".toast")) == 1 and tab.is_disabled("Undo")

  choose(tab, "The Missing Length")
  drag_through(tab, [(8, 2), (8, 8), (4, 8), (4, 0), (1, 0)])
  expect tab.has_text(css(".toast"), "You've run out of pipe. Lift some with the wrench, or undo.")
  expect tab.texts(css(".spare")) == ["0 spare"]
}
