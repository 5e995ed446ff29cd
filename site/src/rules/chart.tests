import ./grid { spot }

test "a chart gives the pipes, what's in them, the vats and the clutter" {
  chart = read("""
    . ~<y<P
      v v
    V<+<b #
      v
    . V
    """)

  bridge = Spot { cell: cell(1, 1), layer: :east_west_bridge }
  expect chart.network.route().spots == [spot(3, 0), spot(2, 0), spot(1, 0), spot(1, 1)]
  expect chart.network.next(spot(2, 1)) == bridge and chart.network.next(bridge) == spot(0, 1)
  expect chart.network.holds(spot(2, 0)) == :yellow and chart.network.holds(spot(2, 1)) == :blue
  expect chart.vats == [spot(0, 1), spot(1, 2)] and chart.clutter == [cell(3, 1)]
}

expect liquids("ro~v") == [:red, :orange, :water, :violet]
